import ./samples { Move, after, explore, read_formula, read_predicate, rule }

test "a report in Markdown has the three lists, with their notes" {
  var exploration = explore(4, "abcd bd cd", accepted: "a>b")
  exploration.write_note(rule("a>c"), " See Lang. ")
  exploration.accept(rule("a>c"))
  exploration.write_note(rule(">d"), "Ask Emmy.")
  exploration.leave_open(rule(">d"))
  expect report(exploration).markdown("Things", 1) == """
    # Things

    So far, with 1 conjecture still in the queue.

    ## Implications

    - a ⇒ b + c
      - See Lang.

    ## Separating examples

    - abcd is b and c
    - bd is not c
    - cd is not b

    ## Open questions

    - any thing ⇒ d?
      - Ask Emmy.

    """
}

// The bullets under one heading of a report in Markdown.
fn bullets(markdown: Str, heading: Str) -> List<Text> {
  (_, some(rest)) = markdown.cut_text("## {heading}\n") else panic("it has no {heading}")
  rest.cut_text("## ").0.lines().filter_map(line => line.strip_prefix("- ").map(text => Text(text)))
}

// The claims stop at the statements that each line keeps, and this goes on to its words.
test "each line of a report reads back as the statements that it stands for" (moves: List<Move>) {
  exploration = after(moves)
  found = report(exploration)
  markdown = found.markdown("Things", 0)
  expect bullets(markdown, "Implications").map(line => read_formula(line))
    == found.implications.map(each => each.theorems)
  expect bullets(markdown, "Open questions").flat_map(line => read_formula(line.replace("?", "")))
    == found.open.map(each => each.statement)
  expect bullets(markdown, "Separating examples")
      .map(line => (Text(line.cut(' ').0), read_predicate(line)))
    == found.witnesses.map(each => (each.example.name, each.refutes))
  for each in found.implications {
    numbers = each.citation.replace(",", "").words().list().filter_map(word => word.to_int())
    expect numbers.map(number => exploration.accepted[number - 1]) == each.theorems
  }
}

test "a report only says that it covers everything once the queue is empty" {
  expect standing(1, 0) == "So far, with 1 conjecture still in the queue."
  expect standing(2, 1) == "So far, with 2 conjectures still in the queue."
  expect standing(0, 0).ends_with("is refuted by one of these examples.")
  expect standing(0, 1).ends_with("unless it is an open question or a special case of one.")
}
