// What the session ends with: implications, separating examples and open questions.
import browser
import icons { Icon }
import widgets/toasts
import ../projects
import ../rules/report { Gap, Implication, OpenQuestion, Witness, report, standing }
import ../session
import ./property_map { PropertyMap }

action copy_text(text: Text) {
  skip if running

  if await Clipboard.write(text) {
    toasts.show("Copied the results.", kind: :success)
  } else {
    toasts.show("This browser wouldn't copy them. Try Download.", kind: :error)
  }
}

pub view Results() {
  live found = report(session.exploration)
  live unanswered = session.queue.size
  live title = projects.shown.title
  live conventions = projects.shown.conventions()
  live markdown = @found.markdown(@title, @unanswered, conventions: @conventions)

  <article class="panel results">
    <header>
      <hgroup>
        <p class="eyebrow">
          if @unanswered == 0 { "Exploration complete ∎" } else { "In progress" }
        </p>
        <h2>{@title}</h2>
        if not @conventions.is_blank() { <p class="conventions">{@conventions}</p> }
        <p class="standing">{standing(@unanswered, @found.open.size)}</p>
      </hgroup>
      <div class="row">
        if @unanswered > 0 {
          <button class="primary" on.click={session.show(:explore)}>"Keep going"</button>
        }
        <button on.click={copy_text(@markdown)}><Icon name={icons.clipboard}/>"Copy"</button>
        <button on.click={Files.download(File([@markdown], "{@title}.md"))}>
          <Icon name={icons.download}/>"Download"
        </button>
      </div>
    </header>
    <div class="lists">
      <Implications implications={@found.implications}/>
      <Witnesses witnesses={@found.witnesses}/>
      <div class="last">
        <OpenQuestions questions={@found.open}/>
        if not @found.gaps.is_empty() { <Gaps gaps={@found.gaps}/> }
      </div>
    </div>
    <PropertyMap tones={Map()}/>
  </article>
}

view Implications(implications: [Implication]) {
  <section class="implications">
    <h3>"Implications " <span>{implications.size}</span></h3>
    <p>
      if implications.is_empty() {
        "Nothing has been proved yet."
      } else {
        "These imply all that was proved, and none can be spared."
      }
    </p>
    <ul>
      for at, each in implications key at {
        <li>
          <span class="math">{each.formula}</span>
          <small>{([each.citation] + each.notes).join(" · ")}</small>
        </li>
      }
    </ul>
  </section>
}

view Witnesses(witnesses: [Witness]) {
  <section class="witnesses">
    <h3>"Separating examples " <span>{witnesses.size}</span></h3>
    <p>
      if witnesses.is_empty() {
        "The table is empty."
      } else {
        "Each shows something that no other one here does."
      }
    </p>
    <ul>
      for each in witnesses key each.row.example.name {
        <li>
          <span class="math"><b>{each.row.example.name}</b>" {each.shows}"</span>
          if not each.row.example.note.is_empty() { <small>{each.row.example.note}</small> }
        </li>
      }
    </ul>
  </section>
}

view OpenQuestions(questions: [OpenQuestion]) {
  <section class="open">
    <h3>"Open questions " <span>{questions.size}</span></h3>
    <p>
      if questions.is_empty() {
        "No question is open."
      } else {
        "Nothing has been deduced from these."
      }
    </p>
    <ul>
      for at, each in questions key at {
        <li>
          <span class="math">"{each.formula}?"</span>
          if not each.suspects.is_empty() { <small class="caution">{each.caution()}</small> }
          if not each.note.is_empty() { <small>{each.note}</small> }
          <button
            class="link"
            aria-label="Take up {each.formula}"
            on.click={session.take_up(each.statement)}
          >
            "Take it up"
          </button>
        </li>
      }
    </ul>
  </section>
}

view Gaps(gaps: [Gap]) {
  <section class="gaps">
    <h3>"Unknown cells " <span>{gaps.sum(each => each.unknown.size())}</span></h3>
    <p>"These settle nothing until they're answered, or a theorem fills them in."</p>
    <ul>
      for each in gaps {
        <li><span class="math"><b>{each.name}</b>": {each.labels}"</span></li>
      }
    </ul>
  </section>
}
