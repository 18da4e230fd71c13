// The frame of each dialog that changes the shown exploration.
import widgets/dialog
import widgets/toasts
import ../projects

// It closes if another tab deletes the exploration, or changes what the form began from, so that a
// form can't act on something else or write over newer work. The caller reports the second as
// `is_current`. A stray click outside doesn't throw away what was entered.
//
// The tab may not have heard yet. So a form calls `projects.refresh` before it saves, and if it's
// no longer current it just returns, which leaves the closing and the notice to this view.
pub view ProjectDialog(title_id: HtmlName, is_current: Bool, on.close, children: view()) {
  var project = projects.shown.id

  live is_overtaken = @project != projects.shown.id or not is_current

  task close_if_overtaken {
    run while @is_overtaken

    // This has to wait for someone who is still in the other tab.
    toasts.show("A form was closed, since another tab changed what it was about.", duration: 0s)
    on.close()
  }

  if @is_overtaken { return }

  <dialog.AlertDialog aria-labelledby={title_id} class="form-dialog" on.close={on.close()}>
    children()
  </dialog.AlertDialog>
}
