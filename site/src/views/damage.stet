// Offers each piece of saved work that couldn't be read, until it's discarded.
import browser
import widgets/dialog
import ../projects
import ../saved_work { title_in }

pub view DamageNotices() {
  for at, text in projects.damaged_texts key at {
    title = title_in(text)
    <div class="alert warning damaged" role="alert">
      <p>
        if title is some(name) {
          "What was saved of “{name}” can't be read, so it has been set aside."
        } else {
          "Work that was saved in this browser can't be read, so it has been set aside."
        }
      </p>
      <button
        class="small"
        on.click={Files.download(File([text], "{title else "Explorations"} (damaged).json"))}
      >
        "Download its text"
      </button>
      <button class="small ghost danger" on.click={ask_to_discard(text)}>"Discard…"</button>
    </div>
  }
}

action ask_to_discard(text: Text) {
  skip if running

  if await dialog.confirm(
    "Discard the damaged work?",
    detail: "Unless you have downloaded its text, it will be gone for good.",
    accept: "Discard",
    is_destructive: true,
  ) {
    projects.discard_damaged(text)
  }
}
