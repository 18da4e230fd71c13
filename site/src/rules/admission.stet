// Which examples an exploration takes into its table, one at a time or as a paste.
import ./cells { Example, are_about }
import ./exploration { Exploration, Refusal }
import ./paste { has_distinct_names, merged, repeated_name }
import ./properties { PropertySet }

spec fn is_well_formed(example: Example, known: PropertySet) -> Bool {
  example.is_about(known) and not example.name.is_blank()
}

// The example may have the name of a row that it's to replace.
pub spec fn admits(exploration: Exploration, example: Example, replacing: Str?) -> Bool {
  is_well_formed(example, exploration.vocabulary.known())
    and example.can_obey(exploration.theorems)
    and (example.name == replacing
      or not exploration.examples.any(other => other.name == example.name))
}

// A pasted row may only break a theorem together with the answers that its example keeps.
pub spec fn admits_paste(exploration: Exploration, pasted: [Example]) -> Bool {
  has_distinct_names(pasted)
    and (every row in pasted { is_well_formed(row, exploration.vocabulary.known()) })
    and (every example in merged(exploration.examples, pasted) {
      example.can_obey(exploration.theorems)
    })
}

fn check_well_formed(example: Example, known: PropertySet) {
  if not example.is_about(known) { fail Refusal.unknown_property }
  if example.name.is_blank() { fail Refusal.no_name }
}

pub fn check_example(exploration: Exploration, example: Example, replacing: Str? = none) {
  claim succeeds == admits(exploration, example, replacing)

  if not example.can_obey(exploration.theorems) {
    fail Refusal.breaks_theorems(example.own_answers().objections(exploration.theorems))
  }

  check_well_formed(example, exploration.vocabulary.known())
  if example.name != replacing and exploration.examples.any(other => other.name == example.name) {
    fail Refusal.name_taken
  }
}

// The table as it would be with these rows pasted into it.
pub fn table_with(exploration: Exploration, pasted: [Example]) -> List<Example> {
  claim succeeds == admits_paste(exploration, pasted)
  claim if succeeds {
    result == merged(exploration.examples, pasted)
      and are_about(result, exploration.vocabulary.known())
  }

  (known, theorems) = (exploration.vocabulary.known(), exploration.theorems)
  for row in pasted { check_well_formed(row, known) }
  if repeated_name(pasted) is some(name) { fail Refusal.pasted_twice(name) }

  table = merged(exploration.examples, pasted)
  if table.first_where(example => not example.can_obey(theorems)) is some(example) {
    fail Refusal.pasted_row_breaks(example.name, example.own_answers().objections(theorems))
  }

  table
}
