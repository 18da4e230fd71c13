// The current conjecture, and the ways to answer it.
import icons { Icon }
import ../projects
import ../rules/logic { Statement }
import ../rules/queue { is_evidence, is_refuted_by_anything, would_follow_from }
import ../rules/wording { formula, in_brief, in_prose }
import ../session
import ../starters/starter { Starter }
import ./example_form { enter_counterexample, enter_hint, enter_suspect }
import ./sentence { Sentence }

// Why the examples suggest the statement.
fn grounds(statement: Statement) -> Text {
  names = session.rows.filter(row => is_evidence(row.cells, statement)).map(row => row.example.name)
  if session.rows.is_empty() {
    if is_refuted_by_anything(session.facts.theorems, statement) {
      return "The table is empty, so any example will refute this."
    }

    return "No example puts the statement to the test yet."
  }

  if names.is_empty() {
    might_fit = session.facts.suspects(Statement { ..statement, conclusion: :impossible })
    if might_fit.is_empty() { return "Nothing in the table fits that description." }
    return "No example is known to put it to the test."
  }

  if names.size == 1 {
    return "Only one example puts it to the test, and it holds there: {names[0]}."
  }

  "It holds for the {names.size} examples that put it to the test: {in_brief(names)}."
}

fn caveat(statement: Statement) -> Text {
  open = would_follow_from(session.exploration, statement)
  if open.is_empty() { return "" }
  formulas = in_prose(open.map(question => "“{formula(session.vocabulary, question)}”"))
  " It would follow from {formulas}, but an open question proves nothing."
}

pub view QuestionCard(statement: Statement) {
  <section class="panel question" aria-label="Conjecture">
    <h2 class="eyebrow">"True, or give a counterexample"</h2>
    <p class="statement"><Sentence statement={statement}/></p>
    <p class="grounds">{grounds(statement)}<span class="warning">{caveat(statement)}</span></p>
    <input
      aria-label="Note"
      placeholder="A proof, a reference or a thought (optional)"
      value={session.exploration.note(statement)}
      on.input={session.write_note(statement, value)}
    />
    <div class="answers">
      <button
        class="proved"
        data-tip="Accept it as a theorem"
        data-tip-keys="P"
        on.click={session.accept(statement)}
      >
        <Icon name={icons.check}/>"Proved"
      </button>
      <button
        class="refuted"
        data-tip="Enter something that breaks it"
        data-tip-keys="C"
        on.click={enter_counterexample(statement)}
      >
        <Icon name={icons.x}/>"Counterexample"
      </button>
      <button
        class="open"
        data-tip="Set it aside"
        data-tip-keys="O"
        on.click={session.leave_open(statement)}
      >
        <Icon name={icons.circle_dashed}/>"Leave open"
      </button>
    </div>
    <Suspects statement={statement}/>
    if projects.shown.starter is some(starter) {
      <HintLine starter={starter} statement={statement}/>
    }
  </section>
}

view Suspects(statement: Statement) {
  live names = session.facts.suspects(statement)

  if @names.is_empty() { return }

  <div class="suspects">
    <p>
      if @names.size == 1 {
        "One example might break it. Pick it if it does:"
      } else {
        "{@names.size} examples might break it. Pick one that does:"
      }
    </p>
    <ul>
      for name in @names {
        <li>
          <button
            class="small math"
            aria-label="Pick {name}"
            on.click={enter_suspect(statement, name)}
          >
            {name}
          </button>
        </li>
      }
    </ul>
  </div>
}

view HintLine(starter: Starter, statement: Statement) {
  var is_asked = false

  <p class="hint" aria-live="polite">
    if not @is_asked {
      <span>{starter.subject().about}</span>
      <button class="link" on.click={@is_asked = true}>"Give me a hint"</button>
    } else if starter.hint(session.vocabulary, statement) is some(hint) {
      <span>"Think about " <b class="math">{hint.name}</b> " · {hint.note}"</span>
      <button class="link" autofocus on.click={enter_hint(statement, hint)}>"Enter it"</button>
    } else if not starter.knows(session.vocabulary, statement) {
      <span>"The reference shelf knows nothing about the properties that you named."</span>
    } else {
      <span>"Nothing on the reference shelf refutes this, though that is no proof."</span>
    }
  </p>
}

pub view Finished() {
  <section class="panel question" aria-label="Finished">
    <h2 class="eyebrow">"The queue is empty"</h2>
    <p class="statement">"Every conjecture has been answered."</p>
    <p class="grounds">"To go further, add a property, or take up an open question."</p>
    <button class="primary" on.click={session.show(:results)}>"See the results"</button>
  </section>
}
