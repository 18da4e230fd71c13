# True or Give a Counterexample

A web page for finding out which properties force which, by attribute exploration. It looks through
a table of examples for a statement that they all obey, and asks you about it. You mark it
**proved**, give a **counterexample** or **leave it open**, and the next unsettled statement
appears. When the queue is empty, you have a short list of implications, the examples that separate
the properties, and the questions that are still open.

It comes with finite groups, commutative rings and whole numbers, each with hints. **New** starts
your own, from a list of properties, a pasted table or a saved file. **Look up** says what any set
of properties forces, and why. Your work stays in the browser, and there's no server.

    stet run --watch    # serves it at http://127.0.0.1:8080
    stet test           # needs Node 22.15 or later, and Chromium
    stet prove
    stet release        # writes the site to site/dist

It's written in Stet, whose pages are experimental. It has only been tried in Chromium.

## Questions for the owner

- **Should the special cases of an open question be asked?** Here they aren't. If "A ⇒ C" is left
  open, "A + B ⇒ C" isn't queued, since there can be thousands like it. They stay unsettled, and any
  of them can be taken up under Look up. Other conjectures that would follow from an open question
  are still asked.
- **Should withdrawing a theorem flag the cells that it filled in?** Here they stay, as if you had
  entered them. So a wrong theorem can leave a wrong cell, which may go on to refute a true
  statement. Flagging them means saving where each cell came from.
- **Should removing a property keep what was proved through it?** Here it doesn't. With "A ⇒ B" and
  "B ⇒ C" proved, removing B has "A ⇒ C" asked again. It could become a theorem in their place.
- **Should a note be shown once its statement is settled some other way?** If it's refuted, or comes
  to follow from other theorems, its note is kept but isn't shown until it's unsettled again.
- **Should saved work be harder to lose?** A browser that's killed can lose its last minute. If one
  exploration is damaged, the page starts afresh without any of them, and only the browser's own
  tools can reach the old text, under "explorations.unread". The page could offer that as a file.
- **Should the exported results escape Markdown?** Here names and notes go in as typed, which keeps
  LaTeX and links, but a viewer will take the stars in "Z\*Z\*Z" for italics. The results also leave
  out a starter's conventions, such as that a group has more than one element.

## Where the brief was silent

- **A statement has one conclusion,** so that part of a conjecture never has to be proved while
  another part is refuted. The conclusion may be "impossible", as in "No number is even and odd".
- **The best-supported conjecture comes first,** since its proof tends to settle the most.
- **An example has a yes or a no for every property.** The theorems fill in what they force.
- **A pasted table is refused if its crosses could mean either answer:** if it has x beside another
  mark for yes, or ✗ beside nothing but blanks or other marks for no.
- **There's room for 16 properties,** because every set of them is tried. With 16 properties and 200
  random examples, an answer took about a quarter of a second. Rows have no limit, and with 1,000 it
  took under a second.
- **"Proved" takes your word for it.** A theorem can be withdrawn, and later ones are then
  renumbered. Removing a property withdraws those that mention it.
- **A question that you take up stays on the card** until the next answer, edit or reload.
- **Undo lasts until** you reload, switch explorations, or change the same one in another tab.
- **A form closes, with a notice, if another tab changes what it's about:** its exploration is
  deleted, or the names, the property or the example that it edits are changed. An example's form
  also closes if a column is added, renamed or removed. What was entered in it is then lost.
- **A note is saved as it's typed,** so it's in other tabs and in a saved file before you answer.
  Typing it is one step for Undo.

## The rules, and what's proved

These are proved for every table and every sequence of answers, in site/src/rules. Each proof stops
at the values that the rules give to the page. Passing them on, wording them and drawing them is
only tested.

- **A statement is never asked if it follows from accepted ones or is refuted by a known example.**
  "Follows" means that no conceivable object obeys the theorems and breaks the statement. An open
  question is only asked again while you've taken it up.
- **A counterexample must break the statement and obey every accepted one.** It's taken just when it
  does, provided that it has a new name and only the table's properties. No other change, such as
  correcting an example or adding a property, can make an example break a theorem either.
- **Open questions are never used as proof.** A statement counts as proved just when it follows from
  the accepted ones, and leaving a question open changes no verdict.
- **The session never ends early.** Once the queue is empty, every statement is proved, refuted, an
  open question or a special case of one.
- **The session does end,** whichever of the three answers you give to each question in turn. That's
  proved of a loop in ending.stet that answers the queue as the page does. It says nothing of how
  long that takes, and withdrawing a theorem or editing the table can bring questions back.
- **An answer adds just itself.** It keeps the table's rows, the theorems, the open questions and
  the notes, and never unsettles or reverses what was already settled.
- **An edit changes only what it names.** Correcting or removing an example leaves the other rows
  alone. Adding, renaming or removing a property leaves every other column's name and cells alone,
  and removing one takes just the theorems, open questions and notes that mention it. Withdrawing a
  theorem takes only that one, and typing a note changes only that note. An answer or an edit that's
  refused changes nothing.
- **The results lose nothing, and have nothing to spare.** The implications in the report say
  exactly what all the theorems do, and none follows from the rest. Its examples refute exactly what
  the whole table does, and each comes with a statement that no other one there refutes. It lists
  every question that's still open. Once the queue is empty, those three lists account for every
  statement.
- **The form fills in all that the theorems force, and nothing else.** "No to the rest" changes no
  other answer, and can't break a theorem. A form is finished just when every property has an answer
  and no theorem objects, and the example then has exactly those answers.
- **The theorems that are picked as a reason are enough,** and none of them can be spared.

Three more are proved of all the page's handlers, on Stet's experimental model of a page:

- The functions that delete an exploration or start one over are only called after you confirm. That
  they touch just that one, and that nothing else deletes one, is only tested.
- Only the function behind **Proved** accepts a statement, so no other answer or edit can. That the
  right button and key call it is only tested, as are the theorems that Undo or a file brings.
- An example that you enter or correct is only saved with the answers of a finished form. That
  those are the ones that its buttons show is only tested.

## What's checked as the page runs

Saved work and opened files are checked as they're read. They're refused if an example breaks a
theorem, two examples have one name, or an example or a statement uses a property that has no
column. An answer that a file has twice is kept once.

## What's only tested

- All that the page draws, and the rest of what its handlers do. Three random sessions of 70 steps,
  with every kind of answer and edit, Undo and reloads, are compared with a plain model after each
  step. They have up to four properties.
- That the form is given the statement on the card, saving, Undo, and two tabs at once. Each
  editing form is tried against eight kinds of change in another tab, and a note against shuffled
  ways of leaving its conjecture and coming back.
- The wording of statements, results and citations. The lines of generated reports are read back,
  and compared with the statements that they stand for.
- The order of the queue and of the columns, and the card's remark that a conjecture would follow
  from an open question. That the remark is true when it's made is proved.
- The counts in the progress bar, which are compared with a verdict on each statement, and the
  warning of what goes with a property.
- The map, and reading a pasted table, which is compared cell by cell on generated tables.
- The starters and their hints. The numbers are checked against arithmetic. The groups and rings are
  entered by hand, and the tests check only that what their shelves can't refute is a list of
  textbook theorems.

## The code

| In site/src | What's there |
|-|-|
| rules/ | The logic, with no vars or views. Read logic, conjectures, exploration and queue, in that order |
| starters/ | The three built-in explorations and their hints |
| map/ | Which arrows the map has, and where they go |
| projects.stet, session.stet | The page's state: what's saved, and what's being asked |
| views/ | Each part of the page, with its styles and its page tests |
| model.tests, session.tests | The plain model, and the random sessions that compare the page with it |

Of Stet's page parts, it uses the look, data_table, zoomable, undo, uploads, icons, dialog, toasts,
tabs, menus, tooltips, shortcuts and MultiSelect. Look up has plain checkboxes in place of a
MultiSelect, since each property needs a row for its verdict anyway. The table isn't data_table's
editable grid, since a row has to be checked against the theorems as a whole.
