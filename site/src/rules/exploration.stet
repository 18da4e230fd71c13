// An exploration is the table of examples and the researcher's answers. Only this module can change
// one, so no part of the page can break the claims on its type.
import json { Json }
import ./admission { admits, admits_paste, check_example, table_with }
import ./answers { Answers }
import ./cells { Example, Row, are_about, more_answers_refute_more }
import ./columns { differ_only_in, is_kept_as, with_column, without_column }
import ./conjectures { is_refuted }
import ./logic { Statement, breaks, follows, is_consequence, obeys_all, without_repeats }
import ./notes { Notes, note_for, notes_without }
import ./paste { Preview, compare, has_distinct_names, is_merge, merged, own_cell, repeated_name }
import ./properties { Property, PropertySet, max_properties }
import ./replacement { replacements, theorems_without }
import ./summary { is_within, stands_alone }
import ./vocabulary { Vocabulary }

pub type Exploration {
  pub readonly vocabulary: Vocabulary,
  pub readonly examples: List<Example> = [],
  pub readonly theorems: List<Statement> = [],
  // A statement stays here once it's settled, so that it's open again if that is taken back.
  pub readonly left_open: List<Statement> = [],
  // A proof, a reference or a thought about a statement, whether or not it has been answered.
  notes: Notes = Map(),
}
  // Each example can always be completed so that it obeys every theorem.
  claim @examples.all(example => example.can_obey(@theorems))
  // Everything is about the named properties, and each example is known by its name.
  claim @examples.all(example => example.is_about(@vocabulary.known()))
  // allow(slow-guard): A table has a few hundred examples at most.
  claim every later in 0..@examples.size {
    every earlier in 0..later { @examples[earlier].name != @examples[later].name }
  }
  claim @theorems.all(statement => statement.is_about(@vocabulary.known()))
  claim @left_open.all(statement => statement.is_about(@vocabulary.known()))
  // Nothing else makes a theorem.
  claim every method except [accept, remove_property] {
    every statement in @theorems { (old @theorems).has(statement) }
  }

// Reading one back checks those claims, so a damaged file can't break them either.
pub Exploration is Json { theorems as "accepted" }

pub type Refusal =
  | not_in_question
  | obeys_the_statement
  | breaks_theorems(List<Statement>)
  | unknown_property
  | no_name
  | name_taken
  | too_many_properties
  | pasted_twice(name: Text)
  | pasted_row_breaks(name: Text, theorems: List<Statement>)

pub type Verdict = proved | refuted | unsettled

pub fn Exploration.new(take vocabulary: Vocabulary) -> Exploration { Exploration { vocabulary } }

pub fn Exploration.example(self, name: Str) -> Example? {
  claim every example in @examples { (result == example) == (example.name == name) }
  claim if result is some(example) { @examples.has(example) }

  @examples.first_where(example => example.name == name)
}

// The table, with all that the theorems force filled in.
pub fn Exploration.rows(self) -> List<Row> {
  claim result.map(row => row.example) == @examples
  claim every row in result { is_within(row.cells, @vocabulary.known()) }

  prove every example in @examples {
    is_within(example.row(@theorems).cells, @vocabulary.known())
  } by {
    prove example.own_answers().lacks.includes(@vocabulary.known().complement())
  }

  @examples.map(example => example.row(@theorems))
}

// Open questions have no part in a verdict.
pub fn Exploration.verdict(self, statement: Statement) -> Verdict {
  claim (result == :proved) == is_consequence(@theorems, statement)
  claim (result == :refuted) == is_refuted(@rows(), statement)
  claim (result == :refuted)
    == (any example in @examples { example.must_break(@theorems, statement) })

  verdict_by(@rows(), @theorems, statement)
}

// For many verdicts, this saves filling in the rows each time.
pub fn verdict_by(rows: [Row], theorems: [Statement], statement: Statement) -> Verdict {
  if is_refuted(rows, statement) { return :refuted }
  if follows(theorems, statement) { :proved } else { :unsettled }
}

// The names of the examples that refute a statement.
pub fn Exploration.counterexamples(self, statement: Statement) -> List<Text> {
  claim every row in @rows() { result.has(row.example.name) == row.cells.refutes(statement) }
  claim every name in result { @examples.any(example => example.name == name) }

  @rows().filter(row => row.cells.refutes(statement)).map(row => row.example.name)
}

// The names of the examples that might break an unsettled statement, in the table's order.
pub fn Exploration.suspects(self, statement: Statement) -> List<Text> {
  claim result == @examples
    .filter(example => example.might_break(@theorems, statement))
    .map(example => example.name)
  claim every example in @examples {
    result.has(example.name) == (any object: PropertySet {
      example.can_be(@theorems, object) and breaks(object, statement)
    })
  }

  found = @examples.filter(example => example.might_break(@theorems, statement))
  names = found.map(example => example.name)
  prove every example in @examples {
    names.has(example.name) == example.might_break(@theorems, statement)
  }

  names
}

pub fn Exploration.is_in_question(self, statement: Statement) -> Bool {
  spec is_named = every p in 0..max_properties {
    @vocabulary.names.has(p) or not statement.mentions(p)
  }

  claim result
    == (is_named
      and not is_consequence(@theorems, statement)
      and not is_refuted(@rows(), statement))

  statement.is_about(@vocabulary.known()) and @verdict(statement) == :unsettled
}

pub fn Exploration.accept(edit self, statement: Statement) {
  claim succeeds == old @is_in_question(statement)
  claim if fails { identical(self, old self) }
  claim if succeeds {
    identical(self, Exploration { ..old self, theorems: old @theorems + [statement] })
  }

  // An answer never unsettles or reverses anything.
  claim every other: Statement {
    old @verdict(other) == :unsettled or @verdict(other) == old @verdict(other)
  }

  if not @is_in_question(statement) { fail Refusal.not_in_question }
  @theorems.push(statement)
}

pub fn Exploration.leave_open(edit self, statement: Statement) {
  claim succeeds == old @is_in_question(statement)
  claim if fails { identical(self, old self) }
  claim identical(self, Exploration { ..old self, left_open: @left_open })
  claim every other: Statement {
    @left_open.has(other) == ((old @left_open).has(other) or (succeeds and other == statement))
  }

  // Leaving a question open settles nothing.
  claim every other: Statement { @verdict(other) == old @verdict(other) }

  if not @is_in_question(statement) { fail Refusal.not_in_question }
  if not @left_open.has(statement) { @left_open.push(statement) }
}

pub fn Exploration.add_example(edit self, example: Example) {
  claim succeeds == admits(old self, example, none)
  claim if fails { identical(self, old self) }
  claim if succeeds {
    identical(self, Exploration { ..old self, examples: old @examples + [example] })
  }

  check_example(self, example)
  @examples.push(example)
}

pub fn Exploration.refute(edit self, statement: Statement, counterexample: Example) {
  claim succeeds
    == (counterexample.must_break(old @theorems, statement)
      and admits(old self, counterexample, none))
  claim if fails { identical(self, old self) }
  claim if succeeds { @verdict(statement) == :refuted }
  claim if succeeds {
    identical(self, Exploration { ..old self, examples: old @examples + [counterexample] })
  }

  claim every other: Statement {
    old @verdict(other) == :unsettled or @verdict(other) == old @verdict(other)
  }

  if not counterexample.row(@theorems).cells.refutes(statement) { fail Refusal.obeys_the_statement }
  @add_example(counterexample)
}

pub fn Exploration.note(self, statement: Statement) -> Text { @notes.get(statement) else "" }

// The statements that have a note.
pub fn Exploration.noted(self) -> List<Statement> {
  @notes.keys().filter(statement => not @note(statement).is_blank())
}

// A theorem's note stays as it was when the theorem was accepted.
pub fn Exploration.write_note(edit self, statement: Statement, note: Str) {
  claim succeeds == old @is_in_question(statement)
  claim identical(self, Exploration { ..old self, notes: @notes })
  claim every other: Statement {
    @note(other) == if succeeds and other == statement { note } else { old @note(other) }
  }

  if not @is_in_question(statement) { fail Refusal.not_in_question }
  @notes[statement] = note
}

pub fn Exploration.without_notes(self) -> Exploration {
  claim identical(self, Exploration { ..result, notes: @notes })

  Exploration { ..self, notes: Map() }
}

pub fn Exploration.withdraw(edit self, statement: Statement) {
  claim every other: Statement {
    @theorems.has(other) == ((old @theorems).has(other) and other != statement)
  }

  claim identical(self, Exploration {
    ..old self,
    theorems: (old @theorems).filter(other => other != statement),
  })

  @theorems.retain(other => other != statement)
}

pub fn Exploration.drop_repeated_answers(edit self) {
  claim identical(self, Exploration {
    ..old self,
    theorems: without_repeats(old @theorems),
    left_open: without_repeats(old @left_open),
  })

  @theorems = without_repeats(@theorems)
  @left_open = without_repeats(@left_open)
}

pub fn Exploration.remove_example(edit self, name: Str) {
  claim identical(self, Exploration { ..old self, examples: @examples })
  claim @examples == (old @examples).filter(example => example.name != name)

  if @examples.find_where(example => example.name == name) is some(at) { @examples.remove(at) }
}

// Puts `example` in the place of the one that's called `name`, or at the end if that has gone.
pub fn Exploration.correct_example(edit self, name: Str, example: Example) {
  claim succeeds == admits(old self, example, name)
  claim if fails { identical(self, old self) }
  claim identical(self, Exploration { ..old self, examples: @examples })
  claim if succeeds {
    if (old @examples).any(other => other.name == name) {
      @examples == (old @examples).map(other => if other.name == name { example } else { other })
    } else {
      @examples == old @examples + [example]
    }
  }

  at = @examples.find_where(other => other.name == name) else return @add_example(example)
  check_example(self, example, replacing: name)
  @examples[at] = example
}

// The same, for a row that's given as the counterexample to a statement.
pub fn Exploration.refute_by_row(
  edit self,
  statement: Statement,
  name: Str,
  counterexample: Example,
) {
  claim succeeds
    == (counterexample.must_break(old @theorems, statement)
      and admits(old self, counterexample, name))
  claim if fails { identical(self, old self) }
  claim identical(self, Exploration { ..old self, examples: @examples })
  claim if succeeds { @verdict(statement) == :refuted }

  // It updates the row, and adds none.
  claim if succeeds and (old @examples).any(other => other.name == name) {
    @examples
      == (old @examples).map(other => if other.name == name { counterexample } else { other })
  }

  // If it only adds answers to the row, it never unsettles or reverses anything.
  claim if (every original in old @examples {
    original.name != name or counterexample.own_answers().includes(original.own_answers())
  }) {
    every other: Statement {
      old @verdict(other) == :unsettled or @verdict(other) == old @verdict(other)
    }
  }

  if not counterexample.row(@theorems).cells.refutes(statement) { fail Refusal.obeys_the_statement }
  @correct_example(name, counterexample)

  prove every original in old @examples {
    if original.name != name or counterexample.own_answers().includes(original.own_answers()) {
      every other: Statement {
        not original.must_break(@theorems, other) or @verdict(other) == :refuted
      }
    }
  } by {
    if original.name == name {
      more_answers_refute_more(original, counterexample, @theorems)
    }
  }
}

// Adds the rows that have new names, and updates the examples that the others name.
pub fn Exploration.paste(edit self, pasted: [Example]) {
  claim succeeds == admits_paste(old self, pasted)
  claim if fails { identical(self, old self) }
  claim identical(self, Exploration { ..old self, examples: @examples })
  claim if succeeds { @examples == merged(old @examples, pasted) }
  claim if succeeds { is_merge(old @examples, pasted, @examples) }

  // No example or description is lost, and an own cell only changes to an answer pasted for it.
  claim @examples.size >= (old @examples).size
  claim every at, before in old @examples {
    @examples[at].name == before.name
      and @examples[at].note == before.note
      and (every p in 0..max_properties {
        own_cell(@examples[at], p) == own_cell(before, p)
          or (own_cell(@examples[at], p) is not none
            and (any row in pasted {
              row.name == before.name and own_cell(row, p) == own_cell(@examples[at], p)
            }))
      })
  }

  @examples = table_with(self, pasted)
}

pub fn Exploration.preview(self, pasted: [Example]) -> Preview {
  claim succeeds == admits_paste(self, pasted)
  claim if succeeds { result.describes(@examples, merged(@examples, pasted)) }
  claim if succeeds {
    result.changes_nothing() == (merged(@examples, pasted) == @examples)
  }

  compare(@examples, table_with(self, pasted))
}

fn check_name(vocabulary: Vocabulary, property: Property, name: Str) {
  if name.is_blank() { fail Refusal.no_name }
  if vocabulary.find(name) is some(other) and other != property { fail Refusal.name_taken }
}

// `answers` has a yes or a no by an example's name. For any other, the new property is unknown.
pub fn Exploration.add_property(edit self, name: Str, answers: Map<Text, Bool>) -> Property {
  claim succeeds
    == ((any free in 0..max_properties { not (old @vocabulary).names.has(free) })
      and not name.is_blank()
      and (old @vocabulary).find(name) is none)

  claim if fails { identical(self, old self) }
  claim identical(self, Exploration { ..old self, vocabulary: @vocabulary, examples: @examples })
  claim if succeeds {
    not (old @vocabulary).names.has(result)
      and @vocabulary.is_relabeling(old @vocabulary, result, name)
      and differ_only_in(result, old @examples, @examples)
      and (every example in @examples {
        example.own_answers().choice(result) == answers.get(example.name)
      })
  }

  // Whatever could be said before is as proved, refuted or unsettled as it was.
  claim every statement: Statement {
    if statement.is_about((old @vocabulary).known()) {
      @verdict(statement) == old @verdict(statement)
    }
  }

  property = @vocabulary.unused_property() else fail Refusal.too_many_properties
  check_name(@vocabulary, property, name)
  @vocabulary.names[property] = name
  @examples = with_column(@examples, property, answers, @theorems)
  property
}

pub fn Exploration.rename_property(edit self, property: Property, name: Str) {
  claim succeeds
    == ((old @vocabulary).names.has(property)
      and not name.is_blank()
      and ((old @vocabulary).find(name) else property) == property)

  claim if fails { identical(self, old self) }
  claim identical(self, Exploration { ..old self, vocabulary: @vocabulary })
  claim if succeeds { @vocabulary.is_relabeling(old @vocabulary, property, name) }

  if not @vocabulary.names.has(property) { fail Refusal.unknown_property }
  check_name(@vocabulary, property, name)
  @vocabulary.names[property] = name
}

// Every statement that mentions the property goes with it, and new theorems keep what was proved
// through it.
pub fn Exploration.remove_property(edit self, property: Property) {
  spec kept = (old @theorems).filter(statement => not statement.mentions(property))
  spec added = replacements(old @theorems, property)
  claim @theorems == kept + added.map(each => each.theorem)
  claim every each in added {
    not kept.has(each.theorem) and stands_alone(@theorems, each.theorem)
  }

  claim every each in added {
    @note(each.theorem) == note_for(each, old @notes, old @vocabulary)
  }

  claim @left_open == (old @left_open).filter(statement => not statement.mentions(property))
  claim @vocabulary.is_relabeling(old @vocabulary, property, none)
  claim every statement: Statement {
    added.any(each => each.theorem == statement)
      or @note(statement) == if statement.mentions(property) { "" } else { old @note(statement) }
  }

  // What was proved about the other properties stays proved, and nothing else comes to be.
  claim every statement: Statement {
    statement.mentions(property) or @verdict(statement) == old @verdict(statement)
  }

  // Every other cell reads as it did. Own cells stay so, and no others join them needlessly.
  claim @examples.size == (old @examples).size
  claim every row, example in old @examples {
    is_kept_as(example, @examples[row], property, old @theorems, @theorems)
  }

  theorems = theorems_without(@theorems, property)
  @notes = notes_without(property, @notes, @theorems, @vocabulary)
  @vocabulary.names.retain((other, _) => other != property)
  prove @vocabulary.known() == (old @vocabulary).known().minus(property)
  @examples = without_column(@examples, property, @theorems, theorems)
  @theorems = theorems
  @left_open.retain(statement => not statement.mentions(property))
}

pub fn Exploration.rename_objects(edit self, noun: Str) {
  claim identical(self, Exploration {
    ..old self,
    vocabulary: Vocabulary { ..old @vocabulary, noun },
  })

  @vocabulary.noun = noun
}
