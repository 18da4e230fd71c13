// The dialogs that add, rename and remove a property.
import ../basis { Basis }
import ../rules/properties { Property }
import ../rules/queue { open_questions }
import ../rules/replacement { Shortcut, replacements }
import ../rules/vocabulary { tidy_name }
import ../rules/wording { citation, formula, in_prose }
import ../session
import ./project_dialog { ProjectDialog }
import ./refusals { explain }

type Purpose = add | change(property: Property, name: Text)

var opened: Purpose? = none

fn Purpose.basis(self) -> Basis {
  if self is :change(property, name) { :property(property, name) } else { :exploration }
}

fn close() { @opened = none }

pub fn enter_property() { @opened = :add }

pub fn change_property(property: Property) {
  @opened = :change(property, session.vocabulary.name(property))
}

pub view PropertyDialog() {
  if @opened is some(purpose) {
    basis = purpose.basis()
    <ProjectDialog title_id="property-title" basis={basis} on.close={close()}>
      match purpose {
        :add => <AddForm basis={basis}/>
        :change(property, name) => <ChangeForm basis={basis} property={property} old_name={name}/>
      }
    </ProjectDialog>
  }
}

view NameField(edit name: Text) {
  <label>
    "Name"
    <input autofocus autocomplete="off" aria-label="Name" value={edit @name}/>
    <small>"Finish “it is …”, as in “finite” or “a field”, or begin with “has”."</small>
  </label>
}

table Choice | answer: Bool? | word: Str {
  yes        | true          | "Yes"
  no         | false         | "No"
  unknown    | none          | "Unknown"
}

view AddForm(basis: Basis) {
  var name = ""
  var answers = Map<Text, Bool>()
  var problem: Text? = none

  fn save() {
    if session.add_property(basis, tidy_name(@name), @answers) { close() }
  }

  fn choose(example: Str, answer: Bool?) {
    if answer is some(has_it) {
      @answers[example] = has_it
    } else {
      _ = @answers.swap_remove(example)
    }
  }

  fn deny_the_rest() {
    for example in session.exploration.examples {
      if not @answers.has(example.name) { @answers[example.name] = false }
    }
  }

  <form on.submit={save() catch refusal { @problem = explain(refusal) }} on.input={@problem = none}>
    <h2 id="property-title">"Add a property"</h2>
    <NameField name={edit @name}/>
    if not session.exploration.examples.is_empty() {
      <fieldset>
        <legend>"Which examples have it?"</legend>
        <ul class="holders">
          for example in session.exploration.examples {
            <li>
              <span class="math">{example.name}</span>
              <div class="segmented" role="group" aria-label={example.name}>
                for choice in Choice.all {
                  <button
                    type="button"
                    class="is-{choice.name}"
                    aria-label="{example.name}: {choice.word}"
                    aria-pressed={@answers.get(example.name) == choice.answer}
                    on.click={choose(example.name, choice.answer)}
                  >
                    {choice.word}
                  </button>
                }
              </div>
            </li>
          }
        </ul>
      </fieldset>
    }
    if @problem is some(message) { <p class="alert danger" role="alert">{message}</p> }
    <footer>
      if session.exploration.examples.any(example => not @answers.has(example.name)) {
        <button type="button" class="ghost aside" on.click={deny_the_rest()}>
          "No to the rest"
        </button>
      }
      <button type="button" on.click={close()}>"Cancel"</button>
      <button class="primary">"Add to the table"</button>
    </footer>
  </form>
}

// What goes with a property, apart from theorems. A note that a new theorem quotes isn't lost.
fn other_losses(property: Property, added: [Shortcut]) -> List<Text> {
  open = open_questions(session.exploration).count(question => question.mentions(property))
  quoted = added.flat_map(each => [each.first, each.second])
  notes =
    session.exploration.noted().count(each => each.mentions(property) and not quoted.has(each))
  var losses = List<Text>()
  if open > 0 {
    losses.push(open.with_noun("open question", "open questions"))
  }

  if notes > 0 { losses.push(notes.with_noun("note", "notes")) }
  losses
}

view ChangeForm(basis: Basis, property: Property, old_name: Text) {
  var name = old_name
  var problem: Text? = none

  live added = replacements(session.facts.theorems, property)

  fn save() {
    if session.rename_property(basis, property, tidy_name(@name)) { close() }
  }

  fn remove() {
    if session.remove_property(basis, property) { close() }
  }

  theorems = session.exploration.theorems
  mentions = theorems.filter(statement => statement.mentions(property))
  losses = other_losses(property, @added)

  <form on.submit={save() catch refusal { @problem = explain(refusal) }} on.input={@problem = none}>
    <h2 id="property-title">"Change a property"</h2>
    <NameField name={edit @name}/>
    if not mentions.is_empty() {
      <p class="muted">"Removing it also withdraws {citation(theorems, mentions)}."</p>
    }
    if not @added.is_empty() {
      <p class="muted">
        if @added.size == 1 { "This takes their place:" } else { "These take their place:" }
      </p>
      <ul class="replacements">
        for each in @added key each.theorem {
          <li class="math">{formula(session.vocabulary, each.theorem)}</li>
        }
      </ul>
    }
    if not losses.is_empty() {
      <p class="muted">"Removing it also takes away {in_prose(losses)}."</p>
    }
    if @problem is some(message) { <p class="alert danger" role="alert">{message}</p> }
    <footer>
      <button type="button" class="ghost danger aside" on.click={remove()}>"Remove"</button>
      <button type="button" on.click={close()}>"Cancel"</button>
      <button class="primary">"Rename"</button>
    </footer>
  </form>
}
