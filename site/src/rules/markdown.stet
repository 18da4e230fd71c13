// The pieces of a Markdown document. All text shows as typed, apart from the notes under a bullet,
// which may have links and LaTeX.

// These are markup anywhere in a line, in CommonMark or a common extension.
const markup = "\\`*_[]<>&~|#$^"
const digits = ascii_set("0123456789")

fn escaped(text: Str) -> Text {
  // A name from a pasted table may have a line break, which the page shows as a space.
  line = text.words().list().join(" ")
  number_size = line.bytes.skip(0, digits)
  var safe = "", at = 0
  for each in line.chars {
    starts_list = if at == 0 { each is '-' | '+' } else { at == number_size and each is '.' | ')' }
    if starts_list or markup.contains("{each}") { safe.add(`\`) }
    safe.push_char(each)
    at += 1
  }

  safe
}

pub fn heading(text: Str) -> Text { "# {escaped(text)}\n" }

pub fn paragraph(text: Str) -> Text {
  if text.is_blank() { "" } else { "\n{escaped(text)}\n" }
}

pub fn bullet(text: Str, notes: [Text]) -> Text {
  "- {escaped(text)}\n"
    + notes.filter(note => not note.is_empty()).map(note => "  - {note}\n").join("")
}

pub fn section(title: Str, bullets: [Text]) -> Text {
  "\n## {escaped(title)}\n\n{if bullets.is_empty() { "None.\n" } else { bullets.join("") }}"
}
