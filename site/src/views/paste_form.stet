// The dialog in which more rows are pasted into the table. It says what saving would do.
import ../basis { Basis }
import ../rules/paste { Preview, Reversal }
import ../rules/table_text { corner_rule, read_rows }
import ../rules/wording { in_brief, label, labels }
import ../session
import ./project_dialog { ProjectDialog }
import ./refusals { explain }
import ./table_field { TableField }

type Forecast = nothing_pasted | refused(Text) | taken(Preview)

var is_open = false

pub fn enter_rows() { @is_open = true }

// The forecast follows another tab's changes, so they needn't close the dialog.
pub view PasteDialog() {
  if @is_open {
    <ProjectDialog title_id="paste-title" basis={:exploration} on.close={@is_open = false}>
      <PasteForm/>
    </ProjectDialog>
  }
}

fn forecast_for(text: Str) -> Forecast {
  if text.is_blank() { return :nothing_pasted }
  pasted = read_rows(session.vocabulary, text) catch bad { return :refused(bad.with_place()) }
  :taken(session.facts.preview(pasted) catch refusal { return :refused(explain(refusal)) })
}

view PasteForm() {
  var text = ""

  // What went wrong with loading a file, or with saving.
  var problem: Text? = none

  live forecast = forecast_for(@text)
  live can_save = @forecast is :taken(preview) and not preview.changes_nothing()
  live sample = (["name"] + labels(session.vocabulary, session.vocabulary.known())).join(", ")

  fn save() {
    // The forecast was for the table on the screen. In another, the rows could reverse answers that
    // it didn't name.
    basis = Basis.table(session.vocabulary.names, session.exploration.examples)

    // If other news has spoiled the paste, the forecast is already saying so.
    is_saved = session.paste(basis, @text) catch _ { return }
    if is_saved {
      @is_open = false
    } else {
      @problem = "Another tab has just changed the table. Check the paste, and save it again."
    }
  }

  <form on.submit={save()} on.input={@problem = none}>
    <h2 id="paste-title">"Paste rows"</h2>
    <TableField text={edit @text} sample={@sample} on.load={@problem = value}>
      "{corner_rule("Any of the table's headings", session.vocabulary.noun)} A new name adds an example, and one that's in the table updates it. Choose one of x, 1 and yes to write for yes. A blank is no, and ? gives no answer."
    </TableField>
    if @problem is some(message) { <p class="alert danger" role="alert">{message}</p> }
    <div class="forecast" role="status" tabindex="0">
      match @forecast {
        :nothing_pasted => <p class="muted">"There's nothing to save yet."</p>
        :refused(message) => <p class="alert danger">{message}</p>
        :taken(preview) => <Changes preview={preview}/>
      }
    </div>
    <footer>
      <button type="button" on.click={@is_open = false}>"Cancel"</button>
      <button class="primary" disabled={not @can_save}>"Save to the table"</button>
    </footer>
  </form>
}

view Changes(preview: Preview) {
  if preview.changes_nothing() {
    <p>"Nothing would change."</p>
    return
  }

  <p>
    <b>
      "{preview.added.size.with_noun("example", "examples")} will be added, and {preview.updated.size.with_commas()} updated."
    </b>
  </p>
  if not preview.reversals.is_empty() {
    count = preview.reversals.sum(reversal => reversal.to.given().size())
    <p class="warning">"{count.with_noun("answer", "answers")} will be reversed:"</p>
    <ul class="reversals">
      for reversal in preview.reversals {
        <li><b>"{reversal.name}: "</b>{reversed_answers(reversal)}</li>
      }
    </ul>
  }
  if not preview.added.is_empty() { <p class="muted">"To add: {in_brief(preview.added)}."</p> }
  if not preview.updated.is_empty() {
    <p class="muted">"To update: {in_brief(preview.updated)}."</p>
  }
}

// Such as "cyclic from yes to no, simple from no to yes".
fn reversed_answers(reversal: Reversal) -> Text {
  session.vocabulary.in_order(reversal.to.given())
    .map(property => {
      turn = if reversal.to.choice(property) == true { "no to yes" } else { "yes to no" }
      "{label(session.vocabulary, property)} from {turn}"
    })
    .join(", ")
}
