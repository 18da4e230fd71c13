// "Is this save still for what was shown?" Another tab may have changed that, heard or unheard.
import widgets/toasts
import ./projects
import ./rules/cells { Example }
import ./rules/exploration { Verdict }
import ./rules/logic { Statement }
import ./rules/properties { Property }
import ./session

type Columns = Map<Property, Text>

// What a save rests on, as it was shown. Each of these also needs its exploration to be there.
pub type Basis =
  | exploration
  | names(title: Text, noun: Text)
  | property(property: Property, name: Text)
  | columns(Columns)
  | row(Columns, Example)
  | table(Columns, List<Example>)
  | statement(Columns, Statement, Verdict)

pub fn basis_of(statement: Statement) -> Basis {
  :statement(session.vocabulary.names, statement, session.verdict(statement))
}

// Whether it's still so, as far as this tab has heard.
pub fn Basis.is_current(self) -> Bool {
  now = session.vocabulary.names
  match self {
    :exploration => true
    :names(title, noun) => projects.shown.title == title and session.vocabulary.noun == noun
    :property(property, name) => now.get(property) == name
    :columns(columns) => now == columns
    :row(columns, example) => now == columns and session.exploration.examples.has(example)
    :table(columns, examples) => now == columns and session.exploration.examples == examples
    // A new property takes the number of one that was removed, so the statement could now mean
    // something else.
    :statement(columns, statement, verdict) => columns.all(
      (each, name) => not statement.mentions(each) or now.get(each) == name
    ) and session.verdict(statement) == verdict
  }
}

// The same, once the tab has taken in any saves that it hadn't heard of.
pub fn may_save(basis: Basis) -> Bool {
  is_current = projects.refresh() and basis.is_current()

  // Any other basis is a form's, whose dialog says what happened.
  if not is_current and basis is :statement(_, _, _) {
    toasts.show("Nothing was saved, since another tab had just changed that statement.")
  }

  is_current
}
