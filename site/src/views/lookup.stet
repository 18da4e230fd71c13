// Answers "which properties force which" for any assumptions, and says why.
import ../rules/answers { Answers }
import ../rules/exploration { Verdict }
import ../rules/logic { Conclusion, Statement }
import ../rules/properties { Property, PropertySet, no_properties }
import ../rules/wording { citation, formula, in_brief, label }
import ../session
import ./property_map { PropertyMap }

table tone(verdict: Verdict) -> Literal {
  :proved    => "as-proved"
  :refuted   => "as-refuted"
  :unsettled => "as-unsettled"
}

table wording(verdict: Verdict, conclusion: Conclusion) -> Str {
  :proved    | :has(_)     => "forced"
  :refuted   | :has(_)     => "not forced"
  :proved    | :impossible => "impossible"
  :refuted   | :impossible => "yes"
  :unsettled | _           => "unsettled"
}

fn tones(assumed: PropertySet) -> Map<Property, Literal> {
  Map.of(session.vocabulary.names.keys(), property => {
    verdict = session.verdict(Statement { premises: assumed, conclusion: :has(property) })
    (property, if assumed.has(property) { "as-premise" } else { tone(verdict) })
  })
}

pub view Lookup() {
  var ticked = session.current?.premises else no_properties

  // Undo may take away a property that was ticked.
  live assumed = @ticked.within(session.vocabulary.known())

  <div class="workspace">
    <section class="panel" aria-label="Look up">
      <h2>"What do these force?"</h2>
      <p class="muted">"Tick the properties to assume."</p>
      <ul class="findings">
        for property in session.vocabulary.names.keys() {
          <li>
            <label>
              <input
                type="checkbox"
                checked={@assumed.has(property)}
                on.change={
                  @ticked = if checked { @assumed.plus(property) } else { @assumed.minus(property) }
                }
              />
              <span class="math">{label(session.vocabulary, property)}</span>
            </label>
            <Finding statement={Statement { premises: @assumed, conclusion: :has(property) }}/>
          </li>
        }
        <li class="existence">
          <span class="math">"Is there one?"</span>
          <Finding statement={Statement { premises: @assumed, conclusion: :impossible }}/>
        </li>
      </ul>
    </section>
    <PropertyMap tones={tones(@assumed)}/>
  </div>
}

view Finding(statement: Statement) {
  exploration = session.exploration
  verdict = session.verdict(statement)
  note = exploration.note(statement)

  if statement.is_trivial() {
    <span class="verdict as-premise">"assumed"</span>
    <small></small>
    return
  }

  <span class="verdict {tone(verdict)}">{wording(verdict, statement.conclusion)}</span>
  <small>
    match verdict {
      :proved => "by {citation(exploration.theorems, Answers.breaking(statement).objections(exploration.theorems))}"
      :refuted => "see {in_brief(exploration.counterexamples(statement))}"
      :unsettled => <button
        class="link"
        aria-label="Take up {formula(session.vocabulary, statement)}"
        on.click={session.take_up(statement)}
      >
        "Take it up"
      </button>
    }
  </small>
  if not note.is_blank() { <p class="note">{note}</p> }
}
