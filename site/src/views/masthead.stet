// The page's title, the menu of explorations, and Undo.
import browser
import icons { Icon }
import widgets/dialog
import widgets/menus
import ../projects
import ./commands { show_help }
import ./naming { rename_project }
import ./new_project { enter_project }

pub view Masthead() {
  <header class="masthead">
    <hgroup>
      <h1>"True " <i>"or"</i> " Give a Counterexample"</h1>
      <p>"Which properties force which? Settle one conjecture, and the next appears."</p>
    </hgroup>
    <div class="tools">
      <ProjectMenu/>
      <button class="ghost" on.click={enter_project()}><Icon name={icons.plus}/>"New"</button>
      <button
        class="ghost icon"
        aria-label="Undo"
        data-tip="Undo"
        disabled={not projects.can_undo}
        on.click={projects.undo()}
      >
        <Icon name={icons.undo_2}/>
      </button>
      <button
        class="ghost icon"
        aria-label="Redo"
        data-tip="Redo"
        disabled={not projects.can_redo}
        on.click={projects.redo()}
      >
        <Icon name={icons.redo_2}/>
      </button>
      <button
        class="ghost icon"
        aria-label="How it works"
        data-tip="How it works"
        on.click={show_help()}
      >
        <Icon name={icons.circle_question_mark}/>
      </button>
    </div>
  </header>
}

view ProjectMenu() {
  <menus.Menu class="subject" popup_label="Explorations">
    view label() {
      <span class="math">{projects.shown.title}</span><Icon name={icons.chevron_down}/>
    }
    for project in projects.all {
      <menus.RadioItem
        checked={project.id == projects.shown.id}
        on.click={if project.id != projects.shown.id { projects.show(project.id) }}
      >
        {project.title}
      </menus.RadioItem>
    }
    <hr/>
    <menus.MenuItem on.click={rename_project()}>"Rename…"</menus.MenuItem>
    <menus.MenuItem
      on.click={Files.download(File([projects.as_file()], "{projects.shown.title}.json"))}
    >
      "Save to a file"
    </menus.MenuItem>
    if projects.shown.starter is not none {
      <menus.MenuItem on.click={ask_to_start_over()}>"Start this one over…"</menus.MenuItem>
    } else {
      <menus.MenuItem on.click={ask_to_delete(projects.shown.id, projects.shown.title)}>
        "Delete this one…"
      </menus.MenuItem>
    }
  </menus.Menu>
}

action ask_to_start_over() {
  skip if running

  detail = "Your answers, notes and changes to the table will be cleared."
  if await dialog.confirm(
    "Start “{projects.shown.title}” over?",
    detail: detail,
    accept: "Start over",
    is_destructive: true,
  ) {
    projects.start_over()
  }
}

action ask_to_delete(id: Int, title: Text) {
  skip if running

  detail = "Its examples and answers will be gone for good."
  if await dialog.confirm(
    "Delete “{title}”?",
    detail: detail,
    accept: "Delete",
    is_destructive: true,
  ) {
    projects.delete(id)
  }
}
