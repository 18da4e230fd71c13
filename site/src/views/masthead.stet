// The page's title, the menu of explorations, and Undo.
import icons { Icon }
import widgets/menus
import ../projects

pub view Masthead() {
  <header class="masthead">
    <hgroup>
      <h1>"True " <i>"or"</i> " Give a Counterexample"</h1>
      <p>"Which properties force which? Settle one conjecture, and the next appears."</p>
    </hgroup>
    <div class="tools">
      <ProjectMenu/>
      <button
        class="ghost icon"
        aria-label="Undo"
        data-tip="Undo"
        disabled={not projects.can_undo}
        on.click={projects.undo()}
      >
        <Icon name={icons.undo_2}/>
      </button>
      <button
        class="ghost icon"
        aria-label="Redo"
        data-tip="Redo"
        disabled={not projects.can_redo}
        on.click={projects.redo()}
      >
        <Icon name={icons.redo_2}/>
      </button>
    </div>
  </header>
  if projects.is_unreadable {
    <p class="alert warning" role="alert">
      "What was saved in this browser can't be read, so the page has started afresh."
    </p>
  }
}

view ProjectMenu() {
  <menus.Menu class="subject" popup_label="Explorations">
    view label() {
      <span class="math">{projects.shown.title}</span><Icon name={icons.chevron_down}/>
    }
    for project in projects.all {
      <menus.RadioItem
        checked={project.id == projects.shown.id}
        on.click={projects.show(project.id)}
      >
        {project.title}
      </menus.RadioItem>
    }
    <hr/>
    if projects.shown.starter is not none {
      <menus.MenuItem on.click={projects.start_over()}>"Start this one over"</menus.MenuItem>
    }
  </menus.Menu>
}
