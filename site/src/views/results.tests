import test_tabs { css, open_tab }
import ../starters/starter { Starter }
import ../steps {
  conjecture, counts, exported, open_copy, open_midway, open_pqr, play_out, press_each, prove_each,
  rename_exploration, start_from, take_up,
}

with test_tabs

test "a whole session ends with the implications and the examples that separate them" {
  set_time_limit(120s)
  tab = open_tab("/")
  play_out(tab)
  expect tab.texts(css(".standing"))
    == ["Every statement follows from these implications or is refuted by one of these examples."]
  expect tab.texts(css(".implications .math")) == [
    "metabelian ⇒ solvable",
    "supersolvable ⇒ solvable",
    "nilpotent ⇒ supersolvable",
    "p-group ⇒ nilpotent",
    "abelian ⇒ nilpotent + metabelian",
    "cyclic ⇒ abelian",
    "solvable + simple ⇒ cyclic + p-group",
    "solvable + perfect ⇒ impossible",
  ]

  // S₄ was needed along the way, but A₄ and the wreath product refute all that it does.
  expect tab.texts(css(".witnesses .math")) == [
    "C₂ is simple, but is not perfect",
    "C₆ is nilpotent, but is not a p-group",
    "C₂ × C₂ is abelian, but is not cyclic",
    "S₃ is supersolvable, but is not nilpotent",
    "Q₈ is nilpotent and metabelian, but is not abelian",
    "A₄ is metabelian, but is not supersolvable",
    "A₅ is simple, but is not cyclic",
    "C₂ ≀ C₂ ≀ C₂ is solvable, but is not metabelian",
    "SL(2, 5) is perfect, but is not simple",
    "C₄ is cyclic and a p-group, but is not simple",
  ]
  expect tab.is_visible("No question is open.")
  expect counts(tab)[2] == "0"
  press_each(tab, ["Explore"])
  expect conjecture(tab) == "Every conjecture has been answered."
}

test "a session can end with open questions, which are not among the implications" {
  set_time_limit(120s)
  tab = open_tab("/")
  press_each(tab, ["Finite groups", "Whole numbers"])
  play_out(tab, doubtful: "that is perfect is")
  expect tab.texts(css(".open .math")) == ["perfect ⇒ triangular?", "perfect ⇒ even?"]
  expect not tab.texts(css(".implications .math")).any(text => text.starts_with("perfect ⇒"))
  expect tab.texts(css(".standing"))[0].ends_with("an open question or a special case of one.")
}

test "an open question keeps its note, and can be taken up again" {
  tab = open_tab("/")
  tab.type("Note", "Ask Emmy.")
  press_each(tab, ["Leave open", "Results"])
  expect tab.texts(css(".open small")) == ["Ask Emmy."]
  press_each(tab, ["Take up solvable ⇒ metabelian"])
  expect conjecture(tab) == "Every group that is solvable is metabelian."
  expect tab.value("Note") == "Ask Emmy."
  tab.type("Note", "Emmy says so.")
  press_each(tab, ["Proved", "Results"])
  expect tab.texts(css(".implications small")) == ["Theorem 1 · Emmy says so."]
  expect tab.is_visible("No question is open.")
}

test "the results list unknown cells, and the examples that might break each open question" {
  tab = open_pqr()
  prove_each(tab, ["C ⇒ A", "C ⇒ B", "B ⇒ A"])
  for question in ["A ⇒ B", "B ⇒ C"] {
    take_up(tab, question)
    press_each(tab, ["Leave open"])
  }

  if each(false, true) { open_copy(tab) }
  text = exported(tab)
  expect tab.is_visible("Exploration complete ∎")
  expect tab.texts(css(".open .math")) == ["A ⇒ B?", "B ⇒ C?"]
  expect tab.texts(css(".open .caution")) == List.filled(2, "Q might break it.")
  expect tab.texts(css(".gaps li")) == ["Q: B"]
  expect tab.texts(css(".witnesses li")).has("Q is A, but is not C")
  expect text.contains("\n- Q is A, but is not C\n")
  expect text.ends_with(
    "- A ⇒ B? Q might break it.\n- B ⇒ C? Q might break it.\n\n## Unknown cells\n\n- Q: B\n"
  )
}

test "the results so far can be copied or downloaded, and say that they're unfinished" {
  tab = open_midway()
  press_each(tab, ["Results", "Copy", "Download"])
  copied = tab.copied() else ""

  // That is the 47 that are waiting, and the current one.
  expect copied.starts_with(
    "# Finite groups\n\nHere a group is finite, and has more than one element.\n\nSo far, with 48 conjectures still in the queue."
  )
  expect copied.contains("- metabelian ⇒ solvable\n- supersolvable ⇒ solvable\n")
  expect tab.downloads().map(file => (file.name, file.text())) == [("Finite groups.md", copied)]
}

test "the groups' results give their conventions, and so do a copy's" {
  conventions = "Here a group is finite, and has more than one element."
  tab = open_tab("/")
  if each(false, true) { open_copy(tab) }
  expect exported(tab).starts_with("# Finite groups\n\n{conventions}\n\n")
  expect tab.texts(css(".results h2 + p")) == [conventions]
}

test "each starter's conventions follow it through renaming, reloads and copies of copies" {
  set_time_limit(120s)
  subject = each(Starter.all).subject()
  tab = open_tab("/")
  press_each(tab, ["Finite groups"])
  press_each(tab, [css("[role=menuitemradio]", text: subject.title)])
  for title in ["Renamed", "Copy", "Copy of copy"] {
    rename_exploration(tab, title: title)
    tab.reload()
    expect exported(tab).starts_with("# {title}\n\n{subject.about}\n\nSo far")
    expect tab.texts(css(".results h2 + p")) == [subject.about]
    open_copy(tab)
  }

  start_from(tab, subject.title, "name,red\nball,x")
  expect exported(tab).starts_with("# {subject.title}\n\nSo far")
  expect tab.texts(css(".results h2 + p"))[0].starts_with("So far")
}

test "the export escapes names, and leaves a note's Markdown alone" {
  tab = open_tab("/")
  start_from(tab, "Free *groups*", "name,free,a C*-thing\nZ*Z*Z,1,\n<a>,,1")
  tab.type("Note", "see [1](paper.pdf)")
  press_each(tab, ["Leave open"])
  lines = exported(tab).lines().map(line => Text(line))
  expect lines[0] == `# Free \*groups\*`
  expect lines.has(`- Z\*Z\*Z is not a C\*-thing`) and lines.has(`- \<a\> is not free`)
  expect lines.has(`- free + a C\*-thing ⇒ impossible?`) and lines.has("  - see [1](paper.pdf)")
}
