// What pasted rows do to the table. A pasted row is an Example whose own cells are its answers.
import ./cells { Example }
import ./properties { PropertySet, max_properties }

// The example with a pasted row's answers as its own, in place of any that it had.
pub fn updated(example: Example, row: Example) -> Example {
  Example {
    ..example,
    properties: example.properties.within(row.blanks).union(row.own_answers().has),
    blanks: example.blanks.within(row.blanks),
  }
}

// The table once the rows have been pasted into it.
pub fn merged(table: [Example], pasted: [Example]) -> List<Example> {
  kept = table.map(example => {
    row = pasted.first_where(row => row.name == example.name) else return example
    updated(example, row)
  })

  kept + pasted.filter(row => not table.any(example => example.name == row.name))
}

pub fn repeated_name(pasted: [Example]) -> Text? {
  for at, row in pasted {
    if pasted[..at].any(earlier => earlier.name == row.name) { return row.name }
  }

  none
}

// The own answers of one example that a paste would reverse.
pub data Reversal { key name: Text, to_yes: PropertySet, to_no: PropertySet }

// What a paste would do. `added` and `updated` have the examples' names.
pub data Preview {
  added: List<Text> = [],
  updated: List<Text> = [],
  reversals: List<Reversal> = [],
}

pub fn Preview.changes_nothing(self) -> Bool { @added.is_empty() and @updated.is_empty() }

fn reversal(before: Example, after: Example) -> Reversal? {
  (was, now) = (before.own_answers(), after.own_answers())
  (to_yes, to_no) = (was.lacks.within(now.has), was.has.within(now.lacks))
  if to_yes.is_empty() and to_no.is_empty() { return none }
  Reversal { name: before.name, to_yes, to_no }
}

// `after` has the rows of `before` in their places, and then any new ones.
pub fn compare(before: [Example], after: [Example]) -> Preview {
  require after.size >= before.size

  var preview = Preview { added: after[before.size..].map(example => example.name) }
  for at, example in before {
    if after[at] != example { preview.updated.push(example.name) }
    if reversal(example, after[at]) is some(found) { preview.reversals.push(found) }
  }

  preview
}
