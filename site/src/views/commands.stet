// The keyboard's shortcuts, and the sheet that explains the page.
import widgets/dialog
import widgets/shortcuts { Command }
import ../projects
import ../session
import ./example_form { enter_counterexample }

type Action = prove | refute | leave_open | undo | redo | help

const answers: List<Command<Action>> = [
  Command { id: :prove, label: "Proved", keys: "p" },
  Command { id: :refute, label: "Counterexample", keys: "c" },
  Command { id: :leave_open, label: "Leave open", keys: "o" },
]

const others: List<Command<Action>> = [
  Command { id: :undo, label: "Undo", keys: "mod+z" },
  Command { id: :redo, label: "Redo", keys: "mod+shift+z" },
  Command { id: :help, label: "How it works", keys: "?" },
]

const all_commands = answers + others

var listener = shortcuts.Listener()
var shows_help = false

pub fn show_help() { @shows_help = true }

pub fn press(key: KeyEvent) {
  // An answer is only for a conjecture that's in sight, and a key that's held down gives just one.
  asked = copy if session.screen == :explore and not key.repeat { session.current } else { none }
  action = @listener.press(key, if asked is none { others } else { all_commands }) else return
  match action {
    :prove => session.accept(asked else return)
    :refute => enter_counterexample(asked else return)
    :leave_open => session.leave_open(asked else return)
    :undo => projects.undo()
    :redo => projects.redo()
    :help => show_help()
  }
}

pub view HelpDialog() {
  if not @shows_help { return }

  <dialog.Dialog aria-labelledby="help-title" class="form-dialog" on.close={@shows_help = false}>
    <div class="stack">
      <h2 id="help-title">"How it works"</h2>
      <p>
        "The page looks through your table for a statement that no example refutes, and asks you about it. The method is called attribute exploration."
      </p>
      <p>
        <b class="success">"Proved"</b>
        " makes it a theorem. The page takes your word, and never asks anything that follows from your theorems."
      </p>
      <p>
        <b class="danger">"Counterexample"</b>
        " adds a row to the table. It has to break the statement and obey every theorem, and nothing that it refutes is asked again."
      </p>
      <p>
        <b class="warning">"Leave open"</b>
        " sets the statement aside, along with its special cases, which you can still take up under Look up. Nothing is deduced from it."
      </p>
      <p>
        "A cell that you leave blank is unknown, and settles nothing unless your theorems fill it in. If an example with unknown cells does break the statement, pick it on the card."
      </p>
      <p>
        "When the queue is empty, only your open questions are left. Your work is saved in this browser as you go."
      </p>
      <shortcuts.Sheet commands={all_commands}/>
      <button class="primary" on.click={@shows_help = false}>"Got it"</button>
    </div>
  </dialog.Dialog>
}
