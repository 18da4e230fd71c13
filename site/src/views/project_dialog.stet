// The frame of each dialog that changes the shown exploration.
import widgets/dialog
import widgets/toasts
import ../basis { Basis }
import ../projects

// It closes, with a notice, if another tab deletes the exploration or changes the form's basis. So
// a form can't act on something else, or write over newer work. A stray click outside doesn't throw
// away what was entered.
pub view ProjectDialog(title_id: HtmlName, basis: Basis, on.close, children: view()) {
  var project = projects.shown.id

  live is_overtaken = @project != projects.shown.id or not basis.is_current()

  task close_if_overtaken {
    run while @is_overtaken

    // This has to wait for someone who is still in the other tab.
    toasts.show("A form was closed, since another tab changed what it was about.", duration: 0s)
    on.close()
  }

  if @is_overtaken { return }

  <dialog.AlertDialog aria-labelledby={title_id} class="form-dialog" on.close={on.close()}>
    children()
  </dialog.AlertDialog>
}
