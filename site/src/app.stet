import site
import widgets/dialog
import widgets/tabs
import widgets/toasts
import widgets/tooltips
import ./basis
import ./projects
import ./rules/cells { Example }
import ./rules/exploration { Exploration }
import ./rules/table_text
import ./saved_work
import ./session { Screen }
import ./starters/starter { Starter }
import ./views/commands
import ./views/damage { DamageNotices }
import ./views/example_form { ExampleDialog }
import ./views/examples_table { ExamplesTable }
import ./views/ledger { Ledger }
import ./views/lookup { Lookup }
import ./views/masthead { Masthead }
import ./views/naming { RenameDialog }
import ./views/new_project { NewProjectDialog }
import ./views/paste_form { PasteDialog }
import ./views/progress { LatestOutcome, Progress }
import ./views/property_form { PropertyDialog }
import ./views/property_map { PropertyMap, conjecture_tones }
import ./views/question { Finished, QuestionCard }
import ./views/results { Results }
import ./views/up_next { UpNext }

// The built page works from any folder of a site.
const config = site.Config { base: "./" }

// Undo doesn't last, so nothing throws away a whole exploration's work without asking.
claim before projects.delete(_) { dialog.confirm returned true }
claim before projects.start_over() { dialog.confirm returned true }
claim before projects.discard_damaged(_) { dialog.confirm returned true }
claim never uses Starter.exploration except [saved_work.first_visit, projects.start_over]

// No answer or edit is saved before the tab has taken in other tabs' saves, found its exploration
// still there, and checked the save's basis. Starting over, which is confirmed, clears whatever
// they did anyway.
spec fn is_checked() -> Bool {
  projects.refresh returned true and basis.may_save returned true
}

claim before projects.change(_) { is_checked() or dialog.confirm returned true }
claim before projects.rename(_, _) { is_checked() }
claim before projects.write_note(_, _) { is_checked() }

// No other answer or edit, such as leaving a question open, makes a theorem on the side.
claim never uses Exploration.accept except [session.accept]
claim never uses Exploration.remove_property except [session.remove_property]

// Apart from those of a starter or a pasted table, an example is only ever saved with the answers
// of a form, so its own cells are just those that were chosen there.
spec fn is_from_form(example: Example) -> Bool {
  any Example.answering(_, _, _, _) returned made { made == example }
}

claim before session.refute(_, _, example) { is_from_form(example) }
claim before session.refute_by_row(_, _, _, example) { is_from_form(example) }
claim before session.add_example(_, example) { is_from_form(example) }
claim before session.correct_example(_, _, example) { is_from_form(example) }

claim never uses Exploration.add_example except [
  session.refute,
  session.refute_by_row,
  session.add_example,
  session.correct_example,
  table_text.from_table,
  Starter.exploration,
]

// Pasted rows are only ever saved as they were read from the text.
claim before Exploration.paste(_, pasted) {
  any table_text.read_rows(_, _) returned rows { rows == pasted }
}

claim never uses Exploration.paste except [session.paste]

view Page() {
  <div class="page" on.keydown={commands.press(event)}>
    <Masthead/>
    <DamageNotices/>
    <div class="status-bar">
      <tabs.Tabs
        id="screens"
        aria-label="Screens"
        items={Screen.all}
        selected={session.screen}
        on.select={session.show(value)}
      >
        view label(screen) { {screen.title} }
      </tabs.Tabs>
      <Progress/>
    </div>
    <main>
      <tabs.Panel id="screens" class="screen" key={projects.shown.id}>
        match session.screen {
          :explore => <Explore/>
          :lookup => <Lookup/>
          :results => <Results/>
        }
      </tabs.Panel>
    </main>
    <ExampleDialog/>
    <PasteDialog/>
    <PropertyDialog/>
    <NewProjectDialog/>
    <RenameDialog/>
    <commands.HelpDialog/>
    <dialog.ConfirmDialog/>
    <toasts.ToastList/>
    <tooltips.Tooltips/>
  </div>
}

view Explore() {
  <div class="workspace">
    <div class="lane">
      // The focus comes here when an answer replaces the button that gave it.
      <div id="question" tabindex="-1">
        if session.current is some(statement) {
          <QuestionCard key={statement} statement={statement}/>
        } else {
          <Finished/>
        }
      </div>
      <LatestOutcome/>
      <UpNext/>
      <Ledger/>
    </div>
    <div class="lane">
      <ExamplesTable/>
      <PropertyMap tones={conjecture_tones()}/>
    </div>
  </div>
}
