# True or Give a Counterexample

A web page for finding out which properties force which, by attribute exploration. It looks through
a table of examples for a statement that they all obey, and asks you about it. You mark it
**proved**, give a **counterexample** or **leave it open**, and the next unsettled statement
appears. When the queue is empty, you have a short list of implications, the examples that separate
the properties, and the questions that are still open.

It comes with finite groups, commutative rings and whole numbers, each with hints. **New** starts
your own, from a list of properties, a pasted table or a saved file. **Look up** says what any set
of properties forces, and why. Your work stays in the browser, and there's no server.

    stet run --watch    # serves it at http://127.0.0.1:8080
    stet test           # needs Node 22.15 or later, and Chromium
    stet prove
    stet release        # writes the site to site/dist

It's written in Stet, whose pages are experimental. It has only been tried in Chromium.

## Where the brief was silent

- **Should the special cases of an open question be asked?** Here they aren't. If "A ⇒ C" is left
  open, "A + B ⇒ C" isn't queued, since there can be thousands like it. They stay unsettled, and any
  of them can be taken up under Look up. Other conjectures that would follow from an open question
  are still asked.
- **A statement has one conclusion,** so that part of a conjecture never has to be proved while
  another part is refuted. The conclusion may be "impossible", as in "No number is even and odd".
- **The best-supported conjecture comes first,** since its proof tends to settle the most.
- **An example has a yes or a no for every property.** The theorems fill in what they force.
- **There's room for 16 properties,** because every set of them is tried. With 16 properties and 200
  random examples, an answer took about 0.15 seconds.
- **"Proved" takes your word for it.** A theorem can be withdrawn, and later ones are then
  renumbered. Removing a property withdraws those that mention it.
- **Undo lasts until** you reload, switch explorations, or save something in another tab.

## The rules, and what's proved

These are proved for every table and every sequence of answers, in site/src/rules.

- **A statement is never asked if it follows from accepted ones or is refuted by a known example.**
  "Follows" means that no conceivable object obeys the theorems and breaks the statement.
- **A counterexample must break the statement and obey every accepted one.** It's taken just when it
  does, provided that it has a new name and only the table's properties. No other change, such as
  correcting an example or adding a property, can make an example break a theorem either.
- **Open questions are never used as proof.** A statement counts as proved just when it follows from
  the accepted ones, and leaving a question open changes no verdict.
- **The session never ends early.** Once the queue is empty, every statement is proved, refuted, an
  open question or a special case of one.
- **A proof or a counterexample never unsettles or reverses** what was already settled.
- **The results lose nothing.** The theorems that are kept say exactly what all of them do, and none
  follows from the rest. The examples that are kept refute exactly what the whole table does.
- **What the form fills in is right** for every object that fits your choices and obeys the theorems.

It's also proved, on Stet's experimental model of a page, that an exploration is only deleted after
you confirm. Saved work and opened files are checked as they're read, and refused if an example
breaks a theorem.

## What's only tested

- All that the page draws and its handlers do, including that the form is given the statement on the
  card, the wording of statements and results, saving, Undo and two tabs at once.
- The order of the queue, and that a session comes to an end.
- The counts in the progress bar, which are compared with a verdict on each statement.
- That each separating example shows something that the others don't.
- Which theorems are cited as a reason, the map, and reading a pasted table.
- The starters. The numbers are checked against arithmetic. The groups and rings are entered by
  hand, and the tests check only that what their shelves can't refute is a list of textbook theorems.

## The code

| In site/src | What's there |
|-|-|
| rules/ | The logic, with no vars or views. Read logic, conjectures, exploration and queue, in that order |
| starters/ | The three built-in explorations and their hints |
| map/ | Which arrows the map has, and where they go |
| projects.stet, session.stet | The page's state: what's saved, and what's being asked |
| views/ | Each part of the page, with its styles and its page tests |

Of Stet's page parts, it uses the look, data_table, zoomable, undo, uploads, icons, dialog, toasts,
tabs, menus, tooltips, shortcuts and MultiSelect. Look up has plain checkboxes in place of a
MultiSelect, since each property needs a row for its verdict anyway. The table isn't data_table's
editable grid, since a row has to be checked against the theorems as a whole.
