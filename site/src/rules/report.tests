import ./samples { explore, rule }

test "a report in Markdown has the three lists, with their notes" {
  var exploration = explore(4, "abcd bd cd", accepted: "a>b")
  exploration.accept(rule("a>c"), "See Lang.")
  exploration.leave_open(rule(">d"), "Ask Emmy.")
  expect report(exploration).markdown("Things", 1) == """
    # Things

    So far, with 1 conjecture still in the queue.

    ## Implications

    - a ⇒ b + c
      - See Lang.

    ## Separating examples

    - abcd is b and c
    - bd is not c
    - cd is not b

    ## Open questions

    - any thing ⇒ d?
      - Ask Emmy.

    """
}
