// The dialog in which an example is entered. The theorems fill in what they can.
import unicode
import ../basis { Basis }
import ../rules/answers { Answers }
import ../rules/cells { Example }
import ../rules/exploration { Refusal }
import ../rules/logic { Statement }
import ../rules/properties { Property }
import ../rules/wording { citation, counterexample_predicate, in_prose, label, labels, sentence }
import ../session
import ../starters/starter { Hint }
import ./project_dialog { ProjectDialog }
import ./refusals { explain }

pub type Purpose = refute(Statement) | refute_by_row(Statement, Example) | add | correct(Example)

// What the form is for, and what it has in it to begin with.
data Opening { purpose: Purpose, name: Text = "", note: Text = "", answers: Answers = Answers {} }

var opened: (Opening, Basis)? = none

// The form asks about every column, and may replace a row.
fn open(start: Opening) {
  columns = session.vocabulary.names
  basis: Basis = match start.purpose {
    :correct(example) | :refute_by_row(_, example) => :row(columns, example)
    :add | :refute(_) => :columns(columns)
  }

  @opened = (start, basis)
}

pub fn enter_counterexample(statement: Statement) {
  open(Opening { purpose: :refute(statement), answers: Answers.breaking(statement) })
}

// Opens the row of an example that might break the statement, as its counterexample.
pub fn enter_suspect(statement: Statement, name: Str) {
  example = session.exploration.example(name) else return
  answers = example.answers_to_break(statement)
  open(Opening { purpose: :refute_by_row(statement, example), name, note: example.note, answers })
}

// A hint whose example is already in the table opens that row.
pub fn enter_hint(statement: Statement, hint: Hint) {
  example = session.exploration.example(hint.name) else return open(Opening {
    purpose: :refute(statement),
    name: hint.name,
    note: hint.note,
    answers: hint.answers,
  })

  open(Opening {
    purpose: :refute_by_row(statement, example),
    name: example.name,
    note: if example.note.is_empty() { hint.note } else { example.note },
    answers: example.own_answers().updated(hint.answers),
  })
}

pub fn enter_example() { open(Opening { purpose: :add }) }

pub fn correct_example(name: Str) {
  example = session.exploration.example(name) else return
  answers = example.own_answers()
  open(Opening { purpose: :correct(example), name: example.name, note: example.note, answers })
}

pub view ExampleDialog() {
  if @opened is some((start, basis)) {
    <ProjectDialog title_id="example-title" basis={basis} on.close={@opened = none}>
      <ExampleForm start={start} basis={basis} on.close={@opened = none}/>
    </ProjectDialog>
  }
}

table Purpose.title(self) -> Str {
  :refute(_) or :refute_by_row(_, _) => "Give a counterexample"
  :add                               => "Add an example"
  :correct(_)                        => "Correct an example"
}

view ExampleForm(start: Opening, basis: Basis, on.close) {
  var name = start.name
  var note = start.note
  var answers = start.answers
  var problem: Text? = none

  live theorems = session.exploration.theorems
  live columns = session.vocabulary.names.keys()
  live unknown = @answers.unknown(@theorems, @columns)
  live objections = @answers.objections(@theorems)
  live fixed = if start.purpose is :refute(statement) | :refute_by_row(statement, _) {
    Answers.breaking(statement)
  } else {
    Answers {}
  }

  fn choose(property: Property, choice: Bool?) {
    @answers = @answers.choosing(property, choice)
    @problem = none
  }

  fn save() {
    example = Example.answering(
      unicode.trim(@name),
      unicode.trim(@note),
      @answers,
      session.vocabulary.known(),
    )

    is_saved = match start.purpose {
      :refute(statement) => session.refute(basis, statement, example)
      :refute_by_row(statement, original) =>
        session.refute_by_row(basis, statement, original, example)
      :add => session.add_example(basis, example)
      :correct(original) => session.correct_example(basis, original.name, example)
    }

    if is_saved { on.close() }
  }

  fn complain(refusal: Refusal) {
    // If a theorem that the tab has just heard of objects, the form is already saying so.
    if @objections.is_empty() { @problem = explain(refusal) }
  }

  fn remove(original: Example) {
    if session.remove_example(basis, original.name) { on.close() }
  }

  <form on.submit={save() catch refusal { complain(refusal) }} on.input={@problem = none}>
    <h2 id="example-title">{start.purpose.title()}</h2>
    if start.purpose is :refute(statement) | :refute_by_row(statement, _) {
      <p class="wanted math">
        "Wanted: any {session.vocabulary.noun} that {counterexample_predicate(session.vocabulary, statement)}."
      </p>
    }
    <div class="fields">
      <label>"Name" <input autofocus autocomplete="off" value={edit @name}/></label>
      <label>"Description (optional)" <input autocomplete="off" value={edit @note}/></label>
    </div>
    <ul class="choices">
      for property in @columns {
        <Choice
          answers={@answers}
          property={property}
          is_fixed={@fixed.choice(property) is not none}
          on.choose={choose(property, value)}
        />
      }
    </ul>
    if start.purpose is :refute_by_row(_, original) {
      <Reversals before={original.own_answers()} after={@answers}/>
    }
    if @objections.is_empty() {
      <small class="unknown-count muted">
        if not @unknown.is_empty() {
          "{@unknown.size.with_noun("blank", "blanks")} will be saved as unknown. "
        }
        "Press an answer again to take it back."
      </small>
    }
    if not @objections.is_empty() {
      <Objections objections={@objections} basis={basis}/>
    } else if @problem is some(message) {
      <p class="alert danger" role="alert">{message}</p>
    }
    <footer>
      if start.purpose is :correct(original) {
        <button type="button" class="ghost danger aside" on.click={remove(original)}>
          "Remove"
        </button>
      }
      if not @unknown.is_empty() and @objections.is_empty() {
        <button
          type="button"
          class="ghost aside"
          on.click={(@answers, @problem) = (@answers.denying_the_rest(@theorems, @columns), none)}
        >
          "No to the rest"
        </button>
      }
      <button type="button" on.click={on.close()}>"Cancel"</button>
      <button class="primary" disabled={not @objections.is_empty()}>"Save to the table"</button>
    </footer>
  </form>
}

// Pressing the chosen answer again takes it back.
view Choice(answers: Answers, property: Property, is_fixed: Bool, on.choose: Bool?) {
  theorems = session.exploration.theorems
  name = label(session.vocabulary, property)
  answer = answers.answer(theorems, property)

  <li class.unknown={answer is none}>
    <span class="math">{name}</span>
    <small class="muted">
      if is_fixed {
        "to refute it"
      } else if answers.choice(property) is none and answer is some(forced) {
        "by {citation(theorems, answers.choosing(property, not forced).objections(theorems))}"
      }
    </small>
    <div class="segmented" role="group" aria-label={name}>
      for option in [true, false] {
        word = if option { "Yes" } else { "No" }
        <button
          type="button"
          class={if option { "yes" } else { "no" }}
          aria-label="{name}: {word}"
          aria-pressed={answer == option}
          disabled={is_fixed}
          on.click={on.choose(if answers.choice(property) == option { none } else { option })}
        >
          {word}
        </button>
      }
    </div>
  </li>
}

// A hint may disagree with the row that it opens.
view Reversals(before: Answers, after: Answers) {
  reversed = before.reversed_by(after).given()

  if not reversed.is_empty() {
    <small class="reversals warning">
      "This reverses what the table says for {in_prose(labels(session.vocabulary, reversed))}."
    </small>
  }
}

view Objections(objections: [Statement], basis: Basis) {
  theorems = session.exploration.theorems

  <div class="alert danger objections" role="alert">
    <p>"No {session.vocabulary.noun} can be like that, given what you have proved."</p>
    for theorem in objections key theorem {
      name = citation(theorems, [theorem])
      <p>
        <b>"{name}. "</b>"{sentence(session.vocabulary, theorem)} "
        <button
          type="button"
          class="link"
          aria-label="{name} is wrong"
          on.click={session.withdraw(basis, theorem)}
        >
          "It's wrong, so withdraw it"
        </button>
      </p>
    }
  </div>
}
