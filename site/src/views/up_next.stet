// The conjectures that are waiting their turn.
import ../rules/wording { formula }
import ../session

const page_size = 5

pub view UpNext() {
  var shown: Size = page_size

  waiting = session.queue.size - 1

  if waiting <= 0 { return }

  <section class="panel" aria-label="Up next">
    <header>
      <h2 class="eyebrow">"{waiting.with_commas()} more in the queue"</h2>
      <small class="muted">"Pick one to take it out of turn"</small>
    </header>
    <ol class="up-next">
      for statement in session.queue[1..=min(waiting, @shown)] key statement {
        <li>
          <button class="plain math" on.click={session.take_up(statement)}>
            {formula(session.vocabulary, statement)}
          </button>
        </li>
      }
    </ol>
    if waiting > @shown {
      <button class="link" on.click={@shown += 4 * page_size}>"Show more"</button>
    } else if waiting > page_size {
      <button class="link" on.click={@shown = page_size}>"Show fewer"</button>
    }
  </section>
}
