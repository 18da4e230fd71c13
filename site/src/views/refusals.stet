import ../rules/exploration { Refusal }
import ../rules/properties { max_properties }
import ../rules/wording { citation, formula }
import ../session

pub fn explain(refusal: Refusal) -> Text {
  match refusal {
    :not_in_question => "That statement is already settled."
    :obeys_the_statement => "That example obeys the conjecture, so it isn't a counterexample."
    :breaks_theorems(theorems) =>
      "That would break {citation(session.exploration.theorems, theorems)}."
    :unknown_property => "One of those properties has been removed."
    :too_many_properties => "There is room for {max_properties} properties. Remove one first."
    :no_name => "Give it a name."
    :name_taken => "The table already has that name."
    :pasted_twice(name) => "Two rows are called “{name}”."
    :pasted_row_breaks(name, theorems) => {
      formulas = theorems.map(theorem => formula(session.vocabulary, theorem)).join("; ")
      "The row of “{name}” would break {citation(session.exploration.theorems, theorems)}: {formulas}."
    }
  }
}
