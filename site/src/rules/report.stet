// The results in words, for the page to show and for the researcher to take away.
import ./cells { Row }
import ./conjectures { is_refuted }
import ./exploration { Exploration }
import ./logic { Statement, is_consequence }
import ./markdown { bullet, heading, paragraph, section }
import ./properties { PropertySet }
import ./queue { nothing_is_overlooked, open_questions, questions }
import ./summary {
  alone_refutes, by_premises, essential_theorems, same_theorems_say_the_same, separations,
  stands_alone,
}
import ./wording {
  citation, conclusion_label, counterexample_predicate, formula, in_prose, labels, premises_formula,
}

// Each line keeps the statements that it puts into words, so that claims can be made of a report.
pub data Implication { theorems: List<Statement>, formula: Text, citation: Text, notes: List<Text> }
pub data Witness { row: Row, refutes: Statement, shows: Text }
pub data OpenQuestion { statement: Statement, formula: Text, note: Text, suspects: List<Text> }
pub data Gap { key name: Text, unknown: PropertySet, labels: Text }

pub data Report {
  implications: List<Implication>,
  witnesses: List<Witness>,
  open: List<OpenQuestion>,
  gaps: List<Gap>,
}

spec fn Report.theorems(self) -> [Statement] { @implications.flat_map(each => each.theorems) }
spec fn Report.rows(self) -> [Row] { @witnesses.map(each => each.row) }

// A note is saved just as it was typed.
fn note_on(exploration: Exploration, statement: Statement) -> Text {
  exploration.note(statement).trim()
}

fn implications(exploration: Exploration) -> List<Implication> {
  claim result.map(each => each.theorems)
    == by_premises(essential_theorems(exploration.theorems)).values()

  vocabulary = exploration.vocabulary
  by_premises(essential_theorems(exploration.theorems)).map((premises, theorems) => {
    conclusions = theorems.map(theorem => conclusion_label(vocabulary, theorem.conclusion))
    Implication {
      theorems,
      formula: "{premises_formula(vocabulary, premises)} ⇒ {conclusions.join(" + ")}",
      citation: citation(exploration.theorems, theorems),
      notes: theorems
        .map(theorem => note_on(exploration, theorem))
        .filter(note => not note.is_empty()),
    }
  })
}

// Each example that has unknown cells, with those properties.
fn gaps(exploration: Exploration) -> List<Gap> {
  claim result.map(each => (each.name, each.unknown))
    == exploration.rows()
      .filter(row => not row.unknown().is_empty())
      .map(row => (row.example.name, row.unknown()))

  exploration.rows().filter(row => not row.unknown().is_empty()).map(row => Gap {
    name: row.example.name,
    unknown: row.unknown(),
    labels: in_prose(labels(exploration.vocabulary, row.unknown())),
  })
}

pub fn report(exploration: Exploration) -> Report {
  // The implications are theorems, say all that those do, and have none to spare.
  claim every theorem in result.theorems() {
    exploration.theorems.has(theorem) and stands_alone(result.theorems(), theorem)
  }

  claim every statement: Statement {
    is_consequence(result.theorems(), statement) == is_consequence(exploration.theorems, statement)
  }

  // A line is worded with one set of premises, so its theorems have to share them.
  claim result.implications.all_distinct(each => each.theorems[0].premises)
  claim every each in result.implications {
    not each.theorems.is_empty()
      and each.theorems.all_distinct(theorem => theorem)
      and each.theorems.all(theorem => theorem.premises == each.theorems[0].premises)
  }

  // The examples are from the table, refute all that it does, and each shows what no other does.
  claim result.rows().all_distinct(row => row.example.name)
  claim every each in result.witnesses {
    exploration.rows().has(each.row) and alone_refutes(result.rows(), each.row, each.refutes)
  }

  claim every statement: Statement {
    is_refuted(result.rows(), statement) == is_refuted(exploration.rows(), statement)
  }

  claim result.open.map(each => each.statement) == open_questions(exploration)
  claim every each in result.open { each.suspects == exploration.suspects(each.statement) }
  claim result.gaps == gaps(exploration)
  claim never panics

  vocabulary = exploration.vocabulary
  lines = implications(exploration)

  // Grouping the theorems into lines neither loses one nor adds one.
  spec essential = essential_theorems(exploration.theorems)
  spec listed = lines.flat_map(each => each.theorems)
  prove every group in by_premises(essential).values() { lines.any(each => each.theorems == group) }
  prove every theorem in essential {
    by_premises(essential).values().any(group => group.has(theorem))
  }

  prove every group in by_premises(essential).values() { group.all_distinct(theorem => theorem) }
  prove every each in lines { by_premises(essential).values().has(each.theorems) }
  prove every theorem in essential { listed.has(theorem) }
  prove every theorem in listed { essential.has(theorem) }
  proof same_theorems_say_the_same(essential, listed)
  Report {
    implications: lines,
    witnesses: separations(exploration.rows(), vocabulary.known()).map(each => Witness {
      row: each.row,
      refutes: each.refutes,
      shows: counterexample_predicate(vocabulary, each.refutes),
    }),
    open: open_questions(exploration).map(statement => OpenQuestion {
      statement,
      formula: formula(vocabulary, statement),
      note: note_on(exploration, statement),
      suspects: exploration.suspects(statement),
    }),
    gaps: gaps(exploration),
  }
}

// What `standing` tells the researcher once the queue is empty is true of the report's own lists.
pub proof fn report_covers_everything(exploration: Exploration, statement: Statement) {
  require questions(exploration).is_empty() and statement.is_about(exploration.vocabulary.known())

  spec found = report(exploration)
  claim is_consequence(found.theorems(), statement)
    or is_refuted(found.rows(), statement)
    or found.open.any(each => statement.is_case_of(each.statement))

  if exploration.is_in_question(statement) { nothing_is_overlooked(exploration, statement) }
}

// Says how much the results can be relied on to cover.
pub fn standing(unanswered: Int, open: Int) -> Text {
  if unanswered > 0 {
    return "So far, with {unanswered.with_noun("conjecture", "conjectures")} still in the queue."
  }

  settled = "Every statement follows from these implications or is refuted by one of these examples"
  if open == 0 {
    "{settled}."
  } else {
    "{settled}, unless it is an open question or a special case of one."
  }
}

// It's empty if no example might break the question.
pub fn OpenQuestion.caution(self) -> Text {
  if @suspects.is_empty() { "" } else { "{in_prose(@suspects)} might break it." }
}

pub fn Report.markdown(self, title: Str, unanswered: Int, conventions: Str = "") -> Text {
  heading(title)
    + paragraph(conventions)
    + paragraph(standing(unanswered, @open.size))
    + section("Implications", @implications.map(each => bullet(each.formula, each.notes)))
    + section(
      "Separating examples",
      @witnesses.map(each => bullet("{each.row.example.name} {each.shows}", [
        each.row.example.note,
      ])),
    )
    + section("Open questions", @open.map(each => bullet("{each.formula}? {each.caution()}", [
      each.note,
    ])))
    + if @gaps.is_empty() {
      ""
    } else {
      section("Unknown cells", @gaps.map(each => bullet("{each.name}: {each.labels}", [])))
    }
}
