// What becomes of the notes when a property is removed, and how a new theorem's note is worded.
import ./logic { Statement }
import ./properties { Property }
import ./replacement { Shortcut, replacements }
import ./vocabulary { Vocabulary }
import ./wording { formula }

pub type Notes = Map<Statement, Text>

// A theorem is given by its formula, since its number changes.
fn quote(theorem: Statement, notes: Notes, vocabulary: Vocabulary) -> Text {
  note = notes.get(theorem) else ""
  "“{formula(vocabulary, theorem)}”{if note.is_blank() { "" } else { " ({note.trim()})" }}"
}

pub fn note_for(shortcut: Shortcut, notes: Notes, vocabulary: Vocabulary) -> Text {
  earlier = notes.get(shortcut.theorem) else ""
  first = quote(shortcut.first, notes, vocabulary)
  second = quote(shortcut.second, notes, vocabulary)
  origin = "From {first} and {second}."
  if earlier.is_blank() { origin } else { "{earlier.trim()} · {origin}" }
}

pub fn notes_without(
  property: Property,
  notes: Notes,
  theorems: [Statement],
  vocabulary: Vocabulary,
) -> Notes {
  spec added = replacements(theorems, property)
  claim every each in added {
    result.get(each.theorem) == note_for(each, notes, vocabulary)
  }

  claim every statement: Statement {
    added.any(each => each.theorem == statement)
      or result.get(statement)
        == if statement.mentions(property) { none } else { notes.get(statement) }
  }

  var rest = copy notes
  rest.retain((statement, _) => not statement.mentions(property))
  for each in replacements(theorems, property) {
    rest[each.theorem] = note_for(each, notes, vocabulary)
  }

  rest
}
