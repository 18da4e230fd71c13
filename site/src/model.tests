// A slow, plain model of an exploration, written from the spec. It calls none of the rules, so
// that it can't share their mistakes. A property is a letter, and a set of them is a word.

pub const alphabet: List<Text> = ["a", "b", "c", "d"]

// `premises` is in alphabetical order, and an empty conclusion means "impossible".
pub data Assertion { premises: Text, conclusion: Text }

// `not_own` has the columns in which it has no answer of its own, and `has` says nothing of those.
pub data Row { name: Text, has: Text, not_own: Text = "" }

pub data Model {
  columns: List<Text>,
  rows: List<Row> = [],
  theorems: List<Assertion> = [],
  left_open: List<Assertion> = [],
  title: Text = "Letters",
}

pub fn has_all(object: Str, premises: Str) -> Bool {
  alphabet.all(letter => object.contains(letter) or not premises.contains(letter))
}

pub fn Assertion.is_broken_by(self, object: Str) -> Bool {
  has_all(object, @premises) and (@conclusion.is_empty() or not object.contains(@conclusion))
}

// Every object that could be described with the columns.
pub fn Model.objects(self) -> List<Text> {
  var objects: List<Text> = [""]
  for letter in @columns.sorted() { objects = objects + objects.map(object => object + letter) }
  objects
}

// Every statement that some such object could break.
pub fn Model.statements(self) -> List<Assertion> {
  @objects()
    .flat_map(premises => (@columns + [""]).map(conclusion => Assertion { premises, conclusion }))
    .filter(each => each.is_broken_by(each.premises))
}

pub fn Model.allows(self, object: Str) -> Bool {
  not @theorems.any(theorem => theorem.is_broken_by(object))
}

pub fn Model.is_proved(self, statement: Assertion) -> Bool {
  not @objects().any(object => @allows(object) and statement.is_broken_by(object))
}

// Every object that has the row's own cells and obeys the theorems.
pub fn Model.completions(self, row: Row) -> List<Text> {
  own = @columns.filter(letter => not row.not_own.contains(letter))
  @objects().filter(
    object => @allows(object)
      and own.all(letter => object.contains(letter) == row.has.contains(letter))
  )
}

pub fn Model.is_refuted(self, statement: Assertion) -> Bool {
  @rows.any(row => @completions(row).all(object => statement.is_broken_by(object)))
}

pub fn Model.is_unsettled(self, statement: Assertion) -> Bool {
  not @is_proved(statement) and not @is_refuted(statement)
}

pub fn Model.suspects(self, statement: Assertion) -> List<Row> {
  @rows.filter(row => @completions(row).any(object => statement.is_broken_by(object)))
}

// A cell's yes or no, or none if it could turn out either way.
pub fn Model.cell(self, row: Row, letter: Str) -> Bool? {
  objects = @completions(row)
  if objects.all(object => object.contains(letter)) { return true }
  if objects.any(object => object.contains(letter)) { none } else { false }
}

pub fn Model.unknowns(self, row: Row) -> List<Text> {
  @columns.filter(letter => @cell(row, letter) is none)
}

pub fn Model.open_questions(self) -> List<Assertion> {
  @left_open.filter(each => @is_unsettled(each))
}

// Whether all that's unsettled is an open question, or would be settled by one of them alone.
pub fn Model.is_complete(self) -> Bool {
  @statements().all(
    statement => not @is_unsettled(statement)
      or @open_questions()
        .any(question => Model { columns: @columns, theorems: [question] }.is_proved(statement))
  )
}

pub fn Model.remove_column(edit self, letter: Str) {
  @columns.retain(other => other != letter)
  for edit row in @rows {
    row.has = row.has.replace(letter, "")
    row.not_own = row.not_own.replace(letter, "")
  }

  @theorems.retain(each => not (each.premises + each.conclusion).contains(letter))
  @left_open.retain(each => not (each.premises + each.conclusion).contains(letter))
}

// A pasted row's name, and its yes or no for some of the letters.
pub data Pasted { name: Text, answers: Map<Text, Bool> }

pub fn Row.own(self, letter: Str) -> Bool? {
  if @not_own.contains(letter) { none } else { @has.contains(letter) }
}

// The model after a paste, or none if that's refused.
pub fn Model.with_pasted(self, pasted: [Pasted]) -> Model? {
  var after = copy self
  for each in pasted {
    if pasted.count(other => other.name == each.name) > 1 { return none }
    if not after.rows.any(row => row.name == each.name) {
      after.rows.push(Row { name: each.name, has: "", not_own: @columns.join("") })
    }

    for edit row in after.rows {
      if row.name != each.name { continue }
      for letter, answer in each.answers {
        if row.own(letter) == answer { continue }
        row.has = row.has.replace(letter, "") + if answer { letter } else { "" }
        row.not_own = row.not_own.replace(letter, "")
      }
    }
  }

  if after.rows.any(row => after.completions(row).is_empty()) { none } else { after }
}

test "the model chains theorems, and deduces nothing from an open question" {
  (a_b, b_c) =
    (Assertion { premises: "a", conclusion: "b" }, Assertion { premises: "b", conclusion: "c" })
  a_c = Assertion { premises: "a", conclusion: "c" }
  expect Model { columns: alphabet, theorems: [b_c, a_b] }.is_proved(a_c)
  expect Model { columns: alphabet, theorems: [b_c], left_open: [a_b] }.is_unsettled(a_c)
  expect Model { columns: alphabet }.statements().size == 4 * 8 + 16
}
