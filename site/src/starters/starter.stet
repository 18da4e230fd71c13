// The explorations that the page comes with. Each has a reference shelf of objects. The first few
// are in the table from the start, and the rest are for hints.
import ../rules/answers { Answers }
import ../rules/cells { Example }
import ../rules/exploration { Exploration }
import ../rules/logic { Statement }
import ../rules/properties { Property, set_of }
import ../rules/vocabulary { Vocabulary }
import ./groups
import ./numbers
import ./rings

pub type Starter = groups | rings | numbers

// `marks` has a letter for each property, with "x" for one that the object has.
pub data Entry { marks: Text, name: Text, note: Text = "" }

pub data Subject {
  title: Text,
  about: Text,
  noun: Text,
  names: List<Text>,
  in_table: List<Entry>,
  on_shelf: List<Entry>,
}

pub fn Entry.new(marks: Str, name: Str, note: Str = "") -> Entry { Entry { marks, name, note } }

pub fn Entry.example(self) -> Example {
  var members = List<Property>()
  for property, mark in @marks.bytes {
    if mark == 'x' { members.push(property) }
  }

  Example(@name, Answers.complete(set_of(members)), note: @note)
}

pub fn Starter.subject(self) -> Subject {
  match self {
    :groups => groups.subject
    :rings => rings.subject
    :numbers => numbers.subject
  }
}

pub fn Starter.exploration(self) -> Exploration {
  subject = @subject()
  var exploration = Exploration(Vocabulary(subject.noun, subject.names))
  for entry in subject.in_table {
    exploration.add_example(entry.example()) catch _ { panic("a starter has a name twice") }
  }

  exploration
}

// Whether the shelf has every property that the statement mentions.
pub fn Starter.knows(self, vocabulary: Vocabulary, statement: Statement) -> Bool {
  names = @subject().names
  vocabulary.names.all((property, name) => names.has(name) or not statement.mentions(property))
}

pub data Hint { name: Text, note: Text, answers: Answers }

// An object from the shelf that breaks the statement. Properties are matched by name, so the hint
// says nothing about one that the researcher has added or renamed.
pub fn Starter.hint(self, vocabulary: Vocabulary, statement: Statement) -> Hint? {
  subject = @subject()
  wanted = Answers.breaking(statement)
  for entry in subject.in_table + subject.on_shelf {
    var answers = Answers {}
    for property, name in vocabulary.names {
      answers =
        answers.choosing(property, subject.names.find(name).map(at => entry.marks[at] == 'x'))
    }

    if answers.includes(wanted) { return Hint { name: entry.name, note: entry.note, answers } }
  }

  none
}
