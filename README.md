# True or Give a Counterexample

A web page for finding out which properties force which, by attribute exploration. It looks through
a table of examples for a statement that none of them refutes, and asks you about it. You mark it
**proved**, give a **counterexample** or **leave it open**, and the next unsettled statement
appears. When the queue is empty, you have a short list of implications, the examples that separate
the properties, and the questions that are still open.

It comes with finite groups, commutative rings and whole numbers, each with hints. **New** starts
your own, from a list of properties, a pasted table or a saved file, and **Paste rows** adds to a
table or updates it. **Look up** says what any set of properties forces, and why. Your work stays in
the browser, and there's no server.

    stet run --watch    # serves it at http://127.0.0.1:8080
    stet test           # needs Node 22.15 or later, and Chromium
    stet prove
    stet release        # writes the site to site/dist

It's written in Stet, whose pages are experimental. It has only been tried in Chromium.

## Pasting more rows

- **Paste rows takes a pasted table or a CSV file,** with the same marks as New. Its first row names
  any of the properties, in any order, as the table's headings do. A heading may also be written as
  New would take it, such as "is a field" for "field". With no headings, it adds just names.
- **A row with a new name is added at the end,** in the paste's order. Any other updates the example
  of that name, which keeps its place and its description. Names have to match exactly.
- **A pasted yes or no becomes the example's own answer,** in place of any that it had. A "?", or a
  property that's left out, gives no answer. A blank is no, as are the cells that a short row leaves
  off. A paste removes no example, and keeps every property, theorem, open question and note.
- **The dialog says what would happen before you save:** how many examples are added, how many are
  updated, and each own answer that's reversed. An example only counts as updated if one of its own
  cells changes, which includes a filled-in cell becoming its own.
- **The whole paste is one step for Undo.** If it would change nothing, the dialog says so, and it
  can't be saved.
- **A paste is taken whole or not at all.** One that's refused stays in the dialog, which says what's
  wrong and where. It's refused for a heading that isn't a property, a heading or a name that's
  missing or comes twice, a cell that can't be read, or a row that would leave its example unable to
  obey the theorems. A paste that's refused or cancelled changes nothing.
- **The dialog follows what another tab does,** and only closes if the exploration is deleted. If
  the table has changed without its hearing, saving is refused once, and it says afresh what would
  happen.

## Unknown cells

- **A cell is the example's own, filled in or unknown.** Its own are those that you chose, and those
  from "No to the rest", the refuted statement, a hint, a pasted table or a new property. Any other
  is filled in whenever its own cells and the present theorems force a yes or a no, and is otherwise
  unknown. Open questions fill in nothing. Cells that were in doubt in older work open as unknown.
  The table puts a ring round a filled-in cell, and a question mark in an unknown one.
- **A form can be saved with blanks.** Pressing your answer again takes it back, and pressing a
  filled-in one makes it your own. In a pasted table, "?" is unknown and a blank is no. A new
  property starts as unknown for every example.
- **An example refutes a statement** just when its own and filled-in cells give it every premise and
  deny it the conclusion. For "impossible", the premises are enough. It's evidence for a statement
  when they give it both the premises and the conclusion.
- **An example might break an unsettled statement** if its unknown cells can be answered so that it
  does, and obeys every theorem. The card names them all, in the table's order. Picking one opens
  its row as the counterexample, and saving updates that row as one step for Undo. So does a hint
  whose example has the name of one in the table.
- **Picking an example makes the statement's cells its own,** even one that was filled in. So the
  statement stays refuted if the theorem that had filled it in is withdrawn.
- **A hint wins where it disagrees with its example's row,** and the form names the answers that
  saving would reverse. The row keeps its description, if it has one, and its answers for any
  property that the hint doesn't know.
- **Results and the export** list each example's unknown cells, and name the examples that might
  break each open question. A separating example is described only by what's known of it.

## Withdrawing, removing and exporting

- **Removing a property keeps what was proved through it.** The theorems that mention it go, and new
  ones at the end of the list take their place. The dialog lists them first. Each one's note quotes
  the two that it came from, with their notes, after any note that it had. It's one step for Undo.
  A filled-in cell that would be left unforced becomes the example's own.
- **A damaged exploration is set aside,** and the others load. A damaged starter starts afresh. A
  notice offers the damaged text as a file until you confirm discarding it. If nothing can be read,
  or the damage leaves it unclear where an exploration ends, the file has the whole text.
- **The results give a starter's conventions** under the title, as does a copy from its saved file.
  A file that was saved by an earlier version has none.
- **The export escapes** the title, the conventions and all names, so that they show as typed. Notes
  and descriptions go in as they are, which keeps links and LaTeX. So do the names that a note
  quotes.
- **Look up shows a statement's note** beside its verdict, whatever that is.

## Decided where the brief was silent

- **The special cases of an open question aren't queued.** If "A ⇒ C" is left open, "A + B ⇒ C"
  isn't asked, since there can be thousands like it. They stay unsettled, and any of them can be
  taken up under Look up. Other conjectures that would follow from an open question are still asked.
- **A statement has one conclusion,** so that part of a conjecture never has to be proved while
  another part is refuted. The conclusion may be "impossible", as in "No number is even and odd".
- **The best-supported conjecture comes first,** since its proof tends to settle the most.
- **A pasted table is refused if its crosses could mean either answer:** if it has x beside another
  mark for yes, or ✗ beside nothing but blanks or other marks for no. A "?" changes neither case.
- **The map's conjectured arrows don't chain** while cells are unknown: "A ⇒ B" and "B ⇒ C" can both
  be unsettled though "A ⇒ C" is refuted. They can even go round in a circle, so some may point up.
- **There's room for 16 properties,** because every set of them is tried. With 16 properties, 200
  random examples and a fifth of the cells unknown, an answer took 0.1 to 0.3 seconds. Rows have no
  limit, and with 1,000 it took 1.3 under `stet run`. Pasting 1,000 rows into those took 0.1 seconds
  to preview, and 2.4 to save as a table of 1,500.
- **"Proved" takes your word for it.** A theorem can be withdrawn, and later ones are then
  renumbered.
- **A question that you take up stays on the card** until the next answer, edit or reload.
- **Undo lasts until** you reload, switch explorations, or change the same one in another tab.
- **A form closes, with a notice, if another tab changes what it's about:** its exploration is
  deleted, or the names, the property or the example that it edits are changed. An example's form
  also closes if a column is added, renamed or removed. What was entered in it is then lost.
- **A note is saved as it's typed,** so it's in other tabs and in a saved file before you answer.
  Typing it is one step for Undo.
- **A browser that's killed may lose its last minute** of work.

## The rules, and what's proved

These are proved for every table and every sequence of answers, in site/src/rules. Each proof stops
at the values that the rules give to the page. Passing them on, wording them and drawing them is
only tested.

- **A statement is never asked if it follows from accepted ones or is refuted by a known example.**
  "Follows" means that no conceivable object obeys the theorems and breaks the statement. An open
  question is only asked again while you've taken it up.
- **An unknown cell never settles anything.** A statement counts as refuted just when some example
  breaks it however its unknown cells turn out. An example with none refutes just what it breaks.
- **A cell that isn't the example's own is filled in just when it's forced,** and with that answer.
  "Forced" means that every conceivable object that has the example's own cells and obeys the
  theorems has that one too.
- **Each example can always be completed so that it obeys every theorem,** whatever you answer or
  edit, and any unsettled statement can be marked proved.
- **A counterexample must break the statement and obey every accepted one.** It's taken just when it
  can be completed to obey them, and breaks the statement however that's done, provided that no
  other row has its name and it has only the table's properties.
- **The examples that might break a statement** are just those that can be completed to break it and
  obey every theorem, in the table's order. Any of them can be saved with the answers that it needs.
  That refutes the statement, adds no row, and unsettles nothing unless you change another answer.
- **Open questions are never used as proof.** A statement counts as proved just when it follows from
  the accepted ones, and leaving a question open changes no verdict.
- **The session never ends early.** Once the queue is empty, every statement is proved, refuted, an
  open question or a special case of one.
- **The session does end,** whichever of the three answers you give to each question in turn, or
  whichever example you pick. That's proved of a loop in ending.stet that answers the queue as the
  page does. It says nothing of how long that takes, and withdrawing a theorem or editing the table
  can bring questions back.
- **An answer adds just itself.** A proof, an open question or a new counterexample keeps each
  example's own cells, the theorems, the open questions and the notes, and never unsettles or
  reverses what was already settled.
- **An edit changes only what it names.** Correcting or removing an example leaves the other rows
  alone. Adding, renaming or removing a property leaves every other column's name, and each own
  answer in it, alone. Removing one takes just the theorems, open questions and notes that mention
  it. Withdrawing a theorem takes only that one, and typing a note changes only that note. An answer
  or an edit that's refused changes nothing.
- **A paste changes an example's own cells only where it gives a yes or a no,** and makes each of
  those its own. Every example keeps its place and its description, new ones follow in the paste's
  order, and the properties, theorems, open questions and notes stay as they were. Reading the rows
  from the text is only tested.
- **A paste is taken whole or not at all.** It's taken just when its rows have different names, none
  blank, use only the table's properties, and leave each example able to obey the theorems.
- **A paste's preview names just the examples that it adds or changes, and just the own answers that
  it reverses.** It's refused just when the paste would be, and says that nothing would change just
  when the table would stay the same.
- **Removing a property changes no verdict on a statement that doesn't mention it.** The new
  theorems come after those that stay, and none of them follows from the others. Each is made from
  two of those that go, and no other statement's note changes. What its own note says is only
  tested.
- **Removing a property leaves every other cell reading yes, no or unknown as it did.** An example's
  own cells stay its own, and a filled-in one only joins them if it would otherwise be unknown.
  Which does, of two that force each other, is only tested.
- **The results lose nothing, and have nothing to spare.** The implications in the report say
  exactly what all the theorems do, and none follows from the rest. Its examples refute exactly what
  the whole table does, and each comes with a statement that no other one there refutes. It lists
  every question that's still open, with the examples that might break it, and each example's
  unknown cells. Once the queue is empty, it accounts for every statement.
- **The form fills in all that the theorems force, and nothing else.** "No to the rest" changes no
  other answer, and can't break a theorem. The example that's made from a form has the chosen
  answers as its own cells, and no others.
- **The theorems that are picked as a reason are enough,** and none of them can be spared.

Four more are proved of all the page's handlers, on Stet's experimental model of a page:

- The functions that delete an exploration, start one over or discard damaged text are only called
  after you confirm. That they touch just that one, and that nothing else does so, is only tested.
- Only the functions behind **Proved** and a property's **Remove** make a theorem, so no other
  answer or edit can. That the right buttons and key call them is only tested, as are the theorems
  that Undo or a file brings.
- An example that you enter, pick or correct is only ever made from a form's answers in that way.
  That those are the answers that its buttons show, and what the form opens with, is only tested.
- Pasted rows are only ever saved as the reader of tables gave them. That it's given the dialog's
  text is only tested.

## What's checked as the page runs

Saved work and opened files are checked as they're read. An exploration counts as damaged if an
example can't be completed to obey the theorems, two examples have one name, or an example or a
statement uses a property that has no column. Damage that leaves a sound exploration, such as a
changed letter in a name, can't be noticed. An answer that a file has twice is kept once.

## What's only tested

- All that the page draws, and the rest of what its handlers do. Three random sessions of 70 steps,
  with every kind of answer and edit, Undo and reloads, are compared with a plain model after each
  step, down to each cell's kind and the examples that might break the conjecture. They have up to
  four properties. In a fourth session half the steps are pastes, whose previews are compared too.
- That damage to one exploration costs no other, and that older work opens. Ten kinds of damage are
  tried at every character of some saved work, which is also cut short at every place.
- The conventions, the notes in Look up, and escaping, for which generated names are read back from
  each kind of line in the export.
- That the form is given the statement on the card, saving, Undo, and two tabs at once. Each
  editing form is tried against eight kinds of change in another tab, and a note against shuffled
  ways of leaving its conjecture and coming back.
- The wording of statements, results and citations. The lines of generated reports are read back,
  and compared with the statements that they stand for.
- The order of the queue and of the columns, the card's evidence, and its remark that a conjecture
  would follow from an open question. That the remark is true when it's made is proved.
- That with no unknown cells the questions come as they did before. The starters' sessions are
  written out in the tests.
- The counts in the progress bar, which are compared with a verdict on each statement, and the
  warning of what goes with a property.
- The map, its size on Results, and reading a pasted table or more rows, which is compared cell by
  cell on generated tables.
- That a paste is one step for Undo, that Cancel changes nothing, and what a refusal says.
- The starters and their hints. The numbers are checked against arithmetic. The groups and rings are
  entered by hand, and the tests check only that what their shelves can't refute is a list of
  textbook theorems.

## The code

| In site/src | What's there |
|-|-|
| rules/ | The logic, with no vars or views. Read logic, cells, conjectures, exploration and queue, in that order. What adding or removing a property does to the cells is in columns, a removal's new theorems are in replacement, and what pasted rows do is in paste |
| starters/ | The three built-in explorations and their hints |
| map/ | Which arrows the map has, and where they go |
| saved_work.stet | What the browser keeps, and reading it back in spite of damage |
| projects.stet, session.stet | The page's state: what's saved, and what's being asked |
| views/ | Each part of the page, with its styles and its page tests |
| model.tests, session.tests | The plain model, and the random sessions that compare the page with it |

Of Stet's page parts, it uses the look, data_table, zoomable, undo, uploads, icons, dialog, toasts,
tabs, menus, tooltips, shortcuts and MultiSelect. Look up has plain checkboxes in place of a
MultiSelect, since each property needs a row for its verdict anyway. The table isn't data_table's
editable grid, since a row has to be checked against the theorems as a whole.
