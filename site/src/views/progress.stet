// How much is settled, and what the latest answer did for that.
import ../rules/logic { Statement }
import ../rules/wording { citation, formula, sentence }
import ../session { Outcome }

const most_shown = 6

pub view Progress() {
  counts = session.counts
  parts: List<(Literal, Int)> = [
    ("proved", counts.proved),
    ("refuted", counts.refuted),
    ("unsettled", counts.unsettled),
  ]

  <section class="progress" aria-label="Progress">
    <div class="bar" aria-hidden="true">
      for (word, count) in parts key word {
        <div class={word} class.some={count > 0} style.flex-grow={count}></div>
      }
    </div>
    <ul>
      <li class="total">"Of {counts.total().with_commas()} possible statements:"</li>
      for (word, count) in parts key word {
        <li><i class={word}></i><b>{count.with_commas()}</b>" {word}"</li>
      }
    </ul>
  </section>
}

fn headline(outcome: Outcome) -> Text {
  settled = outcome.unsettled_before - session.counts.unsettled
  statements = if settled == 1 { "1 statement" } else { "{settled.with_commas()} statements" }
  match outcome.reply {
    :proved(statement) => "{citation(session.facts.theorems, [statement])} settled {statements}."
    :example(name) if settled == 0 => "{name} is in the table, but refutes nothing new."
    :example(name) => "{name} refuted {statements}."
    // A changed answer may also unsettle some statements, so the counts don't say how many it
    // refuted.
    :correction(name) => "{name} was corrected, and refutes the conjecture."
    :left_open(statement) =>
      "Left open: {formula(session.vocabulary, statement)}. Nothing will be deduced from it."
  }
}

pub view LatestOutcome() {
  <div role="status" class="latest">
    if session.outcome is some(outcome) {
      struck = outcome.queue_before.filter(
        statement => statement != outcome.asked and session.verdict(statement) != :unsettled
      )
      raised = session.queue.count(statement => not outcome.queue_before.has(statement))
      <div
        class="outcome"
        class.by-proof={outcome.reply is :proved(_)}
        class.by-example={outcome.reply is :example(_) | :correction(_)}
      >
        <p>
          <b>{headline(outcome)}</b>
          if raised > 0 {
            " It raised {raised.with_noun("new conjecture", "new conjectures")}."
          }
          if not struck.is_empty() { " It also took {struck.size} off the queue:" }
        </p>
        if not struck.is_empty() { <Struck statements={struck}/> }
        if session.current is some(next) {
          <span class="sr-only">"Next: {sentence(session.vocabulary, next)}"</span>
        }
      </div>
    }
  </div>
}

view Struck(statements: [Statement]) {
  <ul class="struck">
    for statement in statements[..min(statements.size, most_shown)] key statement {
      // A proof can refute a statement too, by filling in a cell.
      <li class="math" class.is-refuted={session.verdict(statement) == :refuted}>
        {formula(session.vocabulary, statement)}
      </li>
    }
    if statements.size > most_shown {
      <li class="more">"and {statements.size - most_shown} more"</li>
    }
  </ul>
}
