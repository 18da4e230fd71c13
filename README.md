# True or Give a Counterexample

A web page for finding out which properties force which, by attribute exploration. It looks through
a table of examples for a statement that none of them refutes, and asks you about it. You mark it
**proved**, give a **counterexample** or **leave it open**, and the next unsettled statement
appears. When the queue is empty, you have a short list of implications, the examples that separate
the properties, and the questions that are still open.

It comes with finite groups, commutative rings and whole numbers, each with hints. **New** starts
your own, from a list of properties, a pasted table or a saved file, and **Paste rows** adds to a
table or updates it. **Look up** says what any set of properties forces, and why. Your work stays in
the browser, and there's no server.

    stet run --watch    # serves it at http://127.0.0.1:8080
    stet test           # needs Node 22.15 or later, and Chromium
    stet prove
    stet release        # writes the site to site/dist

It's written in Stet, whose pages are experimental. It has only been tried in Chromium.

## Names and tables

- **A property's leading "a" or "an" is left off** in headings, formulas, Look up and the map only if
  the rest is just letters of any alphabet, digits, spaces, hyphens and apostrophes. Any other name
  shows whole, as "a b = b a" and "a C\*-algebra" do, also in work that's already saved. A variable
  before plain words can't be told from an article, so "a divides b" still loses its "a". The word
  for the objects always loses its article. A note is never reworded, even one that quotes a name.
- **In a pasted table, headings come first, along the top, and so do names, down the side.** Its
  first cell is the corner between them. In New and Paste rows alike, that has to be blank, "name" or
  the exploration's word for its objects, in any capitals. Any other table is refused, and that cell
  is quoted. Rows that are wholly blank are skipped, so a column of just names needs one of the words.
- **The first row alone settles what separates the cells:** whichever of tab, comma, semicolon and
  bar comes first in it, outside quotes. If it has none, each later line is one name, commas and all.
  So "SL(2, 5)" only needs its quotes in a table that's separated by commas. Headings that you type
  above pasted rows need the same separator as those rows, or each row is read as one long name.

## Pasting more rows

- **Paste rows takes a pasted table or a CSV file,** with the same marks as New. Its first row names
  any of the properties, in any order, as the table's headings do. A heading may also be written as
  New would take it, such as "is a field" for "field". With only "name" in its first row, it adds
  just names.
- **A row with a new name is added at the end,** in the paste's order. Any other updates the example
  of that name, which keeps its place and its description. Names have to match exactly.
- **A pasted yes or no becomes the example's own answer,** in place of any that it had. A "?", or a
  property that's left out, gives no answer. A blank is no, as are the cells that a short row leaves
  off. A paste removes no example, and keeps every property, theorem, open question and note.
- **The dialog says what would happen before you save:** how many examples are added, how many are
  updated, and each own answer that's reversed. An example only counts as updated if one of its own
  cells changes, which includes a filled-in cell becoming its own.
- **The whole paste is one step for Undo.** If it would change nothing, the dialog says so, and it
  can't be saved.
- **A paste is taken whole or not at all.** One that's refused stays in the dialog, which says what's
  wrong and where. It's refused for a wrong corner, a heading that isn't a property, a heading or a
  name that's missing or comes twice, a cell that can't be read, or a row that would leave its
  example unable to obey the theorems. A paste that's refused or cancelled changes nothing.
- **The dialog follows what another tab does,** and only closes if the exploration is deleted. If
  the table has changed without its hearing, saving is refused once, and it says afresh what would
  happen.

## Unknown cells

- **A cell is the example's own, filled in or unknown.** Its own are those that you chose, and those
  from "No to the rest", the refuted statement, a hint, a pasted table or a new property. Any other
  is filled in whenever its own cells and the present theorems force a yes or a no, and is otherwise
  unknown. Open questions fill in nothing. Cells that were in doubt in older work open as unknown.
  The table puts a ring round a filled-in cell, and a question mark in an unknown one.
- **A form can be saved with blanks.** Pressing your answer again takes it back, and pressing a
  filled-in one makes it your own. In a pasted table, "?" is unknown and a blank is no. A new
  property starts as unknown for every example.
- **An example refutes a statement** just when its own and filled-in cells give it every premise and
  deny it the conclusion. For "impossible", the premises are enough. It's evidence for a statement
  when they give it both the premises and the conclusion.
- **An example might break an unsettled statement** if its unknown cells can be answered so that it
  does, and obeys every theorem. The card names them all, in the table's order. Picking one opens
  its row as the counterexample, and saving updates that row as one step for Undo. So does a hint
  whose example has the name of one in the table.
- **Picking an example makes the statement's cells its own,** even one that was filled in. So the
  statement stays refuted if the theorem that had filled it in is withdrawn.
- **A hint wins where it disagrees with its example's row,** and the form names the answers that
  saving would reverse. The row keeps its description, if it has one, and its answers for any
  property that the hint doesn't know.
- **Results and the export** list each example's unknown cells, and name the examples that might
  break each open question. A separating example is described only by what's known of it.

## Withdrawing, removing and exporting

- **Removing a property keeps what was proved through it.** The theorems that mention it go, and new
  ones at the end of the list take their place. The dialog lists them first. Each one's note quotes
  the two that it came from, with their notes, after any note that it had. It's one step for Undo.
  A filled-in cell that would be left unforced becomes the example's own.
- **A damaged exploration is set aside,** and the others load. A damaged starter starts afresh. A
  notice offers the damaged text as a file until you confirm discarding it. If nothing can be read,
  or the damage leaves it unclear where an exploration ends, the file has the whole text.
- **The results give a starter's conventions** under the title, as does a copy from its saved file.
  A file that was saved by an earlier version has none.
- **The export escapes** the title, the conventions and all names, so that they show as typed. Notes
  and descriptions go in as they are, which keeps links and LaTeX. So do the names that a note
  quotes.
- **Look up shows a statement's note** beside its verdict, whatever that is.

## Decided where the brief was silent

- **The special cases of an open question aren't queued.** If "A ⇒ C" is left open, "A + B ⇒ C"
  isn't asked, since there can be thousands like it. They stay unsettled, and any of them can be
  taken up under Look up. Other conjectures that would follow from an open question are still asked.
- **A statement has one conclusion,** so that part of a conjecture never has to be proved while
  another part is refuted. The conclusion may be "impossible", as in "No number is even and odd".
- **The best-supported conjecture comes first,** since its proof tends to settle the most.
- **A pasted table is refused if its crosses could mean either answer:** if it has x beside another
  mark for yes, or ✗ beside nothing but blanks or other marks for no. A "?" changes neither case.
  A × or an x is yes in a paste that has no other mark for yes, even if you meant it as no.
- **A subheading in a sheet becomes an example,** with no under each heading.
- **From properties splits a name at its commas.**
- **A line of the results that has several conclusions** doesn't say which one a note belongs to.
- **The map shortens long names,** so two of them may look alike there.
- **The map's conjectured arrows don't chain** while cells are unknown: "A ⇒ B" and "B ⇒ C" can both
  be unsettled though "A ⇒ C" is refuted. They can even go round in a circle, so some may point up.
- **There's room for 16 properties,** because every set of them is tried. With 16 properties, 200
  random examples and a fifth of the cells unknown, an answer took 0.1 to 0.3 seconds. Rows have no
  limit, and with 1,000 it took 1.3 under `stet run`. Pasting 1,000 rows into those took 0.1 seconds
  to preview, and 2.4 to save as a table of 1,500.
- **"Proved" takes your word for it.** A theorem can be withdrawn, and later ones are then
  renumbered.
- **With an empty table, the card says that any example will refute the statement** just when
  everything that obeys the theorems breaks it. Otherwise it says that no example tests it yet.
- **A question that you take up stays on the card** until the next answer, edit or reload.
- **Undo lasts until** you reload, switch explorations, or change the same one in another tab. It
  goes back 200 steps at most.
- **A form closes, with a notice, if another tab changes what it's about:** its exploration is
  deleted, or the names, the property or the example that it edits are changed. An example's form
  also closes if a column is added, renamed or removed. What was entered in it is then lost.
- **Saving a form ends just as if its tab had heard of every other tab's change in time.** If what
  it's about has changed, it closes with that notice and saves nothing. Otherwise both changes are
  kept. That goes for its Remove and withdraw buttons too, while Paste rows refuses once, as above.
  It goes by how the work now stands, so it can't tell a property from a new one of the same name.
- **Proved, Leave open, Withdraw and a note are for the statement that was shown.** If another tab has
  just changed its verdict, renamed or removed one of its properties, or deleted the exploration, a
  notice says that nothing was saved.
- **A note is saved as it's typed,** so it's in other tabs and in a saved file before you answer.
  Typing it is one step for Undo.
- **A browser that's killed may lose its last minute** of work.

## The rules, and what's proved

These are proved for every table and every sequence of answers, in site/src/rules. The proofs cover
the rules alone. Giving them what you entered, and wording and drawing their answers, is only tested.

A *theorem* is a statement that you've marked proved. A statement is *settled* if it follows from the
theorems or an example refutes it. An example's *own* cells are those that were entered for it, and
to *complete* it is to give each of the others a yes or a no.

### Questions and answers

- **A statement is never asked if it follows from the theorems or is refuted by a known example.**
  "Follows" means that no conceivable object obeys the theorems and breaks the statement. An open
  question is only asked again while you've taken it up.
- **Open questions are never used as proof.** A statement counts as proved just when it follows from
  the theorems, and leaving a question open settles nothing.
- **A counterexample must break the statement and obey every theorem.** It's taken just when it can
  be completed to obey them, and breaks the statement however that's done. It also needs a name that
  no other row has, and may use only the table's properties.
- **An answer adds just itself.** A proof, an open question or a new counterexample keeps each
  example's own cells, the theorems, the open questions and the notes, and never unsettles or
  reverses what was already settled.
- **The theorems that are given as a reason are enough,** and none of them can be spared.
- **The session never ends early.** Once the queue is empty, every statement is settled, an open
  question or a special case of one, as "A + B ⇒ C" is of "A ⇒ C".
- **The session does end,** however you answer each question in turn. That's proved of a loop in
  ending.stet that stands in for the page. It says nothing of how long that takes, and withdrawing a
  theorem, editing the table or pasting rows can bring questions back.

### Examples and their cells

- **Each example can always be completed so that it obeys every theorem,** whatever you answer or
  edit. Even so, any unsettled statement can be marked proved.
- **An unknown cell never settles anything.** A statement counts as refuted just when some example
  breaks it however its unknown cells turn out.
- **A cell that isn't the example's own is filled in just when it's forced,** and with that answer.
  "Forced" means that every way of completing the example that obeys the theorems gives that answer.
- **An example's form fills in all that the theorems force, and nothing else.** "No to the rest"
  changes no other answer, and can't break a theorem. The example that it makes has the chosen
  answers as its own cells, and no others.
- **The examples that might break a statement** are just those that can be completed to break it and
  obey every theorem, in the table's order. Any of them can be saved with the answers that it needs.
  That refutes the statement, adds no row, and unsettles nothing unless you change another answer.

### Edits and pastes

- **An edit changes only what it names.** Correcting or removing an example leaves the other rows
  alone. Adding, renaming or removing a property keeps every other column's name and own cells.
  Withdrawing a theorem takes only that one, and typing a note changes only that note. An answer or
  an edit that's refused changes nothing.
- **Removing a property settles or unsettles no statement that doesn't mention it.** It takes just
  the theorems, open questions and notes that do. Each new theorem is made from two that go, comes
  after those that stay, and doesn't follow from the others. What its note says is only tested.
- **Removing a property leaves every other cell reading yes, no or unknown as it did.** A filled-in
  cell only becomes the example's own if it would otherwise be unknown. If two such cells force each
  other, the choice between them is only tested.
- **A paste changes an example's own cells only where it gives a yes or a no,** and makes each of
  those its own. Every example keeps its place and its description, new ones follow in the paste's
  order, and the properties, theorems, open questions and notes stay as they were.
- **A paste's rows are taken all together or not at all.** They're taken just when they have
  different names, none blank, use only the table's properties, and leave each example able to obey
  the theorems.
- **A paste's preview is right** about which examples it adds, which it changes and which own answers
  it reverses. It also says rightly whether the rows would be refused, or would change nothing.

Those three rules for a paste begin once its text has been read into rows. That no row or cell is
missed or misread on the way is only tested.

### The results

- **The implications say exactly what all the theorems do,** and none follows from the rest. A
  theorem that isn't needed is left out, along with its note.
- **The separating examples refute exactly what the whole table does,** and each comes with a
  statement that no other one there refutes.
- **Every question that's still open is listed,** with the examples that might break it, and so are
  each example's unknown cells. Once the queue is empty, the results account for every statement.

### The page's buttons and keys

A little more is proved of these, on Stet's experimental model of a page. It's about which functions
the page can call. That each button or key calls the right one, and that the function passes on just
what it was given, is only tested.

- **Deleting an exploration, starting one over and discarding damaged text wait for you to confirm.**
  That each touches just that one, and that nothing else throws work away, is only tested.
- **An answer, an edit or a note is only saved after the function that takes in other tabs' saves
  has found the exploration still there.** Starting over, Undo and Redo aren't covered. That it does
  take them in, and that a form then closes if what it's about has changed, is only tested.
- **Only the functions behind "Proved" and a property's "Remove" make a theorem.** The theorems that
  Undo or a file brings back are only tested.
- **An example that you enter, pick or correct is made from a form's answers.** What the form opens
  with and shows, and that the example is then saved unchanged, is only tested.
- **Pasted rows come from the reader of tables.** That it's given the dialog's text, and that its
  rows are then saved unchanged, is only tested.

## What's checked as the page runs

Saved work and opened files are checked as they're read. An exploration counts as damaged if an
example can't be completed to obey the theorems, two examples have one name, or an example or a
statement uses a property that has no column. Damage that leaves a sound exploration, such as a
changed letter in a name, can't be noticed. An answer that a file has twice is kept once.

## What's only tested

- All that the page draws, and the rest of what its handlers do. Three random sessions of 70 steps,
  with every kind of answer and edit, Undo and reloads, are compared with a plain model after each
  step, down to each cell's kind and the examples that might break the conjecture. They have up to
  four properties. In a fourth session half the steps are pastes, whose previews are compared too.
- That damage to one exploration costs no other, and that older work opens. Ten kinds of damage are
  tried at every character of some saved work, which is also cut short at every place.
- The conventions, the notes in Look up, and escaping, for which generated names are read back from
  each kind of line in the export.
- That the form is given the statement on the card, saving, Undo, and two tabs at once. Each
  editing form is tried against eight kinds of change in another tab, and a note against shuffled
  ways of leaving its conjecture and coming back. Each way of saving from those forms, the card and
  the list of answers is also tried against ten kinds of change that its tab hasn't heard of.
- Which names lose their article, which is tried on generated names in several alphabets.
- The wording of statements, results and citations. The lines of generated reports are read back,
  and compared with the statements that they stand for.
- The order of the queue and of the columns, the card's evidence, and its remark that a conjecture
  would follow from an open question. That the remark is true when it's made is proved, and so is the
  rule for whether any example would refute a statement.
- That with no unknown cells the questions come as they did before. The starters' sessions are
  written out in the tests.
- The counts in the progress bar, which are compared with a verdict on each statement, and the
  warning of what goes with a property.
- The map, its size on Results, and reading a pasted table or more rows, which is compared cell by
  cell on generated tables. So are the rules for its corner and its separator.
- That a paste is one step for Undo, that Cancel changes nothing, and what a refusal says.
- The starters and their hints. The numbers are checked against arithmetic. The groups and rings are
  entered by hand, and the tests check only that what their shelves can't refute is a list of
  textbook theorems.

## The code

| In site/src | What's there |
|-|-|
| rules/ | The logic, with no vars or views. Read logic, cells, conjectures, exploration and queue, in that order. What adding or removing a property does to the cells is in columns, a removal's new theorems are in replacement, and what pasted rows do is in paste |
| starters/ | The three built-in explorations and their hints |
| map/ | Which arrows the map has, and where they go |
| saved_work.stet | What the browser keeps, and reading it back in spite of damage |
| projects.stet, session.stet | The page's state: what's saved, and what's being asked |
| views/ | Each part of the page, with its styles and its page tests |
| model.tests, session.tests | The plain model, and the random sessions that compare the page with it |
| unheard.tests | Each way of saving, in a tab that hasn't yet heard of another's save |

Of Stet's page parts, it uses the look, data_table, zoomable, undo, uploads, icons, dialog, toasts,
tabs, menus, tooltips, shortcuts and MultiSelect. Look up has plain checkboxes in place of a
MultiSelect, since each property needs a row for its verdict anyway. The table isn't data_table's
editable grid, since a row has to be checked against the theorems as a whole.
