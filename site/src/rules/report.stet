// The results in words, for the page to show and for the researcher to take away.
import ./exploration { Exploration }
import ./logic { Statement }
import ./queue { open_questions }
import ./summary { by_premises, essential_theorems, separations }
import ./wording { citation, conclusion_label, counterexample_predicate, formula, premises_formula }

pub data Implication { formula: Text, citation: Text, notes: List<Text> }
pub data Witness { key name: Text, shows: Text, note: Text }
pub data OpenQuestion { statement: Statement, formula: Text, note: Text }

pub data Report {
  implications: List<Implication>,
  witnesses: List<Witness>,
  open: List<OpenQuestion>,
}

fn implications(exploration: Exploration) -> List<Implication> {
  vocabulary = exploration.vocabulary
  by_premises(essential_theorems(exploration.accepted)).map((premises, theorems) => {
    conclusions = theorems.map(theorem => conclusion_label(vocabulary, theorem.conclusion))
    Implication {
      formula: "{premises_formula(vocabulary, premises)} ⇒ {conclusions.join(" + ")}",
      citation: citation(exploration.accepted, theorems),
      notes: theorems.map(theorem => exploration.note(theorem)).filter(note => not note.is_empty()),
    }
  })
}

pub fn report(exploration: Exploration) -> Report {
  vocabulary = exploration.vocabulary
  Report {
    implications: implications(exploration),
    witnesses: separations(exploration.examples, vocabulary.known()).map(each => Witness {
      name: each.example.name,
      shows: counterexample_predicate(vocabulary, each.refutes),
      note: each.example.note,
    }),
    open: open_questions(exploration).map(statement => OpenQuestion {
      statement,
      formula: formula(vocabulary, statement),
      note: exploration.note(statement),
    }),
  }
}

// Says how much the results can be relied on to cover.
pub fn standing(unanswered: Int, open: Int) -> Text {
  if unanswered > 0 {
    return "So far, with {unanswered.with_noun("conjecture", "conjectures")} still in the queue."
  }

  settled = "Every statement follows from these implications or is refuted by one of these examples"
  if open == 0 {
    "{settled}."
  } else {
    "{settled}, unless it is an open question or a special case of one."
  }
}

fn bullet(text: Str, notes: [Text]) -> Text {
  "- {text}\n" + notes.filter(note => not note.is_empty()).map(note => "  - {note}\n").join("")
}

fn section(heading: Str, bullets: [Text]) -> Text {
  "\n## {heading}\n\n{if bullets.is_empty() { "None.\n" } else { bullets.join("") }}"
}

pub fn Report.markdown(self, title: Str, unanswered: Int) -> Text {
  "# {title}\n\n{standing(unanswered, @open.size)}\n"
    + section("Implications", @implications.map(each => bullet(each.formula, each.notes)))
    + section("Separating examples", @witnesses.map(each => bullet("{each.name} {each.shows}", [
      each.note,
    ])))
    + section("Open questions", @open.map(each => bullet("{each.formula}?", [each.note])))
}
