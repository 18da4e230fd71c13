// The answers so far, each of which can be taken back.
import ../basis { basis_of }
import ../rules/logic { Statement }
import ../rules/queue { open_questions }
import ../rules/wording { formula }
import ../session

pub view Ledger() {
  live open = open_questions(session.exploration)

  theorems = session.exploration.theorems

  if theorems.is_empty() and @open.is_empty() { return }

  <section class="panel" aria-label="Your answers">
    <h2 class="eyebrow">"Your answers"</h2>
    <ul class="ledger">
      for at, statement in theorems key statement {
        <li>
          <span class="tag success">"Theorem {at + 1}"</span>
          <Entry statement={statement}/>
          <button
            class="ghost small"
            aria-label="Withdraw Theorem {at + 1}"
            on.click={session.withdraw(basis_of(statement), statement)}
          >
            "Withdraw"
          </button>
        </li>
      }
      for statement in @open key statement {
        <li>
          <span class="tag warning">"Open"</span>
          <Entry statement={statement}/>
          <button
            class="ghost small"
            aria-label="Take up {formula(session.vocabulary, statement)}"
            on.click={session.take_up(statement)}
          >
            "Take up"
          </button>
        </li>
      }
    </ul>
  </section>
}

view Entry(statement: Statement) {
  note = session.exploration.note(statement)

  <div>
    <span class="math">{formula(session.vocabulary, statement)}</span>
    if not note.is_blank() { <small class="muted">{note}</small> }
  </div>
}
