# True or Give a Counterexample

This web page is for people who keep a table of mathematical objects and their properties, and want
to know which properties force which. It uses attribute exploration: it finds a statement that no
example in the table refutes, and asks you about it. You mark it **proved**, give a
**counterexample** or **leave it open**, and the next unsettled statement appears. When the queue is
empty, you have a short list of implications, the examples that separate the properties, and the
questions that are still open.

Your work stays in the browser, and there's no server. The page is written in Stet, whose pages are
experimental, and it has only been tried in Chromium.

## A first session

Run `stet run --watch` in this folder, and open http://127.0.0.1:8080. You need Node 22.15 or later.
The page comes with three *starters*, which are explorations of finite groups, commutative rings and
whole numbers, each with hints. These steps make one of your own.

1. Press **New**, and then **From a table**. Type "Small groups" as the title, and "group" under
   "Each example is a…". Paste this table, and press **Start exploring**.

       name, cyclic, abelian, solvable
       C2, 1, 1, 1
       S3, 0, 0, 1
       A5, 0, 0, 0

2. The card asks about "Every group that is cyclic is abelian." Press **Proved**.
3. Next is "Every group that is abelian is cyclic." Press **Counterexample**, type the name V4, press
   **Yes** beside solvable, and press **Save to the table**.
4. Next is "Every group that is abelian is solvable." Suppose that you have no proof at hand, and
   press **Leave open**.
5. Next is "Every group that is cyclic is solvable." It's asked because an open question proves
   nothing. Press **Proved**.
6. The queue is now empty, so the page shows the results. **Download** gives them as this text.

       # Small groups

       Every statement follows from these implications or is refuted by one of these examples, unless it is an open question or a special case of one.

       ## Implications

       - cyclic ⇒ abelian + solvable

       ## Separating examples

       - C2 is cyclic
       - S3 is solvable, but is not abelian
       - A5 is not solvable
       - V4 is abelian, but is not cyclic

       ## Open questions

       - abelian ⇒ solvable?

At any time, **Look up** says what a set of properties forces and why, and **Paste rows** adds to
the table or updates it.

## The rules

The rules are grouped by what you're doing. A group may end with a list of proved rules, which hold
for every table and every sequence of answers. The others are at most tested, as
[What's proved, and what's only tested](#whats-proved-and-whats-only-tested) explains.

They use these words:

- A *statement* has some premises and one conclusion, as "A + B ⇒ C" does. So part of a conjecture
  never has to be proved while another part is refuted. The conclusion may be "impossible", as in
  "No number is even and odd".
- A *theorem* is a statement that you've marked proved. A statement *follows* from the theorems if
  no conceivable object obeys them and breaks it. It's *settled* if it follows from them or an
  example refutes it.
- An example's *own* cells are those that were entered for it. You chose them, or they came from "No
  to the rest", the refuted statement, a hint, a pasted table or a new property. To *complete* the
  example is to give each of its other cells a yes or a no.

### Starting an exploration and naming things

- New starts from a list of properties, a pasted table or a saved file. From properties splits a
  name at its commas.
- There's room for 16 properties, because every set of them is tried. Rows have no limit.
- A blank title becomes "Untitled", and a blank word for the objects becomes "object". That word
  always loses its article.
- A property's leading "a" or "an" is left off in headings, formulas, Look up and the map only if the
  rest is just letters of any alphabet, digits, spaces, hyphens and apostrophes. Any other name shows
  whole, as "a b = b a" and "a C\*-algebra" do, even in work that's already saved. A variable before
  plain words can't be told from an article, so "a divides b" loses its "a".

### Pasting a table

New and Paste rows both take pasted text or a CSV file, and read it by these rules.

- Headings come first, along the top, and so do names, down the side. The first cell is the corner
  between them. It has to be blank, "name" or the exploration's word for its objects, in any
  capitals. Any other table is refused, and that cell is quoted.
- Rows that are wholly blank are skipped, so a column of just names needs one of those words on top.
- The first row alone settles what separates the cells. That's whichever of tab, comma, semicolon
  and bar comes first in it, outside quotes. If it has none, each later line is one name, commas and
  all. So "SL(2, 5)" only needs its quotes in a table that's separated by commas. Headings that you
  type above pasted rows need the same separator as those rows, or each row is read as one long name.
- Write 1, x or yes for yes, and 0 or no for no. A "?" gives no answer. A blank is no, as are the
  cells that a short row leaves off. So a subheading in a sheet becomes an example, with no under
  each heading.
- A × or an x is yes in a paste that has no other mark for yes, even if you meant it as no. A table
  is refused if its crosses could mean either answer: if it has x beside another mark for yes, or ✗
  beside nothing but blanks or other marks for no. A "?" changes neither case.

Paste rows changes the table that you already have, so it has more rules.

- Its first row names any of the properties, in any order, as the table's headings do. A heading may
  also be written as New would take it, such as "is a field" for "field". A property that's left out
  gets no answer, so with only "name" in its first row, a paste adds just names.
- A row updates the example that has exactly its name. If there's none, it adds one.
- Before you save, the dialog says how many examples would be added, how many updated, and each own
  answer that would be reversed. An example only counts as updated if one of its own cells changes,
  which includes a filled-in cell becoming its own. If nothing would change, the dialog says so, and
  the paste can't be saved.
- A paste is refused for a heading that isn't a property, a heading that's missing or comes twice,
  or a cell that can't be read, as well as for the reasons above and below. It then stays in the
  dialog, which says what's wrong and where. Cancel changes nothing.

These rules are **proved**, from the point where the text has been read into rows:

- A paste's rows are taken all together or not at all. They're taken just when they have different
  names, none blank, use only the table's properties, and leave each example able to obey the
  theorems.
- Each pasted yes or no becomes the example's own answer, in place of any that it had, and no other
  own cell changes. Every example stays, with its place and its description, and new ones follow in
  the paste's order. A paste keeps every property, theorem, open question and note.
- The preview is right about which examples a paste adds, which it changes and which own answers it
  reverses. It also says rightly whether the rows would be refused, or would change nothing.

### Answering the questions

- The best-supported conjecture comes first, since its proof tends to settle the most. An example is
  evidence for a statement when its own and filled-in cells give it the premises and the conclusion.
- With an empty table, the card says that any example will refute the statement just when everything
  that obeys the theorems breaks it. Otherwise it says that no example tests it yet.
- "Proved" takes your word for it. You can withdraw a theorem, and later ones are then renumbered.
- The special cases of an open question aren't queued. If "A ⇒ C" is left open, "A + B ⇒ C" isn't
  asked, since there can be thousands like it. They stay unsettled, and any of them can be taken up
  under Look up. Other conjectures that would follow from an open question are still asked.
- A question that you take up stays on the card until the next answer, edit or reload.
- A note is saved as it's typed, so it's in other tabs and in a saved file before you answer. It's
  never reworded, even if it quotes a name.

These rules are **proved**:

- A statement is never asked if it follows from the theorems or is refuted by a known example. An
  open question is only asked again while you've taken it up.
- Open questions are never used as proof. A statement counts as proved just when it follows from the
  theorems, and leaving a question open settles nothing.
- Any unsettled statement can be marked proved.
- An answer adds just itself. A proof, an open question or a new counterexample keeps each example's
  own cells, the theorems, the open questions and the notes, and never unsettles or reverses what
  was already settled.
- Withdrawing a theorem takes only that one, and typing a note changes only that note.
- The session never ends early. Once the queue is empty, every statement is settled, an open
  question or a special case of one.
- The session does end, however you answer each question in turn. That's proved of a loop in
  ending.stet that stands in for the page. It says nothing of how long that takes, and withdrawing a
  theorem, editing the table or pasting rows can bring questions back.

### Giving a counterexample, or another example

- A form can be saved with some cells unanswered. Pressing your answer again takes it back, and
  pressing a filled-in one makes it your own.
- The card names the examples that might break its statement. Picking one opens its row as the
  counterexample, and so does a hint whose example has the name of one in the table.
- Picking an example makes the statement's cells its own, even one that was filled in. So the
  statement stays refuted if the theorem that had filled it in is withdrawn.
- A hint wins where it disagrees with its example's row, and the form names the answers that saving
  would reverse. The row keeps its description, if it has one, and its answers for any property that
  the hint doesn't know.

These rules are **proved**:

- A counterexample must break the statement and obey every theorem. It's taken just when it can be
  completed to obey them, and breaks the statement however that's done. It also needs a name that no
  other row has, and may use only the table's properties.
- An example's form fills in all that the theorems force, and nothing else. "No to the rest" changes
  no other answer, and can't break a theorem. The example that it makes has the chosen answers as
  its own cells, and no others.
- The examples that might break a statement are just those that can be completed to break it and
  obey every theorem, in the table's order. Any of them can be saved with the answers that it needs.
  That updates its row, refutes the statement, and unsettles nothing unless you change another
  answer.

### Reading and editing the table

- A cell is the example's own, filled in or unknown. The table puts a ring round a filled-in cell,
  and a question mark in an unknown one.
- A new property starts as unknown for every example, until you answer for it.
- Before you remove a property, the dialog lists the new theorems that will keep what was proved
  through it. Each one's note quotes the two that it came from, with their notes, after any note
  that it had.

These rules are **proved**:

- Each example can always be completed so that it obeys every theorem, whatever you answer or edit.
- A cell that isn't the example's own is filled in just when it's forced, and with that answer.
  "Forced" means that every way of completing the example that obeys the theorems gives that answer,
  so open questions fill in nothing.
- An example refutes a statement just when its own and filled-in cells give it every premise and deny
  it the conclusion. For "impossible", the premises are enough. That's just when it breaks the
  statement however its unknown cells turn out, so an unknown cell never settles anything.
- An edit changes only what it names. Correcting or removing an example leaves the other rows alone.
  Adding, renaming or removing a property keeps every other column's name and own cells. An answer or
  an edit that's refused changes nothing.
- Removing a property settles or unsettles no statement that doesn't mention it. It takes just the
  theorems, open questions and notes that do. Each new theorem is made from two that go, comes after
  those that stay, and doesn't follow from the others.
- Removing a property leaves every other cell reading yes, no or unknown as it did. A filled-in cell
  becomes the example's own only if it would otherwise be unknown. If two such cells force each
  other, the choice between them is only tested.

### Looking things up, and taking the results away

- Look up shows a statement's note beside its verdict, whatever that is.
- The map shortens long names, so two of them may look alike there.
- The map's conjectured arrows don't chain while cells are unknown: "A ⇒ B" and "B ⇒ C" can both be
  unsettled though "A ⇒ C" is refuted. They can even go round in a circle, so some may point up.
- The results give a starter's conventions under the title, as does a copy from its saved file. A
  file that was saved by an earlier version has none.
- A line of the results that has several conclusions doesn't say which one a note belongs to.
- A separating example is described only by what's known of it.
- Copy and Download export the results as Markdown. The title, the conventions and all names are
  escaped, so that they show as typed. Notes and descriptions go in as they are, which keeps links
  and LaTeX. So do the names that a note quotes.

These rules are **proved**:

- The theorems that are given as a reason are enough, and none of them can be spared.
- The implications say exactly what all the theorems do, and none follows from the rest. A theorem
  that isn't needed is left out, along with its note.
- The separating examples refute exactly what the whole table does, and each comes with a statement
  that no other one there refutes.
- The results list every question that's still open, with the examples that might break it, and each
  example's unknown cells. Once the queue is empty, they account for every statement.

### Undoing

- Undo goes back 200 steps at most. It lasts until you reload, switch explorations, or change the
  same one in another tab.
- Each of these is one step: a whole paste, saving a picked or hinted row, removing a property, and
  typing a note.

### Working in several tabs

- A form closes, with a notice, if another tab changes what it's about: its exploration is deleted,
  or the names, the property or the example that it edits are changed. An example's form also closes
  if a column is added, renamed or removed. What was entered in it is then lost.
- Saving a form ends just as if its tab had heard of every other tab's change in time. So either it
  closes in that way and saves nothing, or both changes are kept. That goes for its Remove and
  withdraw buttons too. It goes by how the work now stands, so it can't tell a property from a new
  one of the same name.
- Paste rows follows what another tab does, and only closes if the exploration is deleted. If the
  table has changed without its hearing, saving is refused once, and it says afresh what would
  happen.
- Proved, Leave open, Withdraw and a note are for the statement that was shown. If another tab has
  just changed its verdict, renamed or removed one of its properties, or deleted the exploration, a
  notice says that nothing was saved.

### Keeping your work

- A browser that's killed may lose its last minute of work.
- Saved work and opened files are checked each time that they're read. An exploration counts as
  damaged if an example can't be completed to obey the theorems, two examples have one name, or an
  example or a statement uses a property that has no column. Damage that leaves a sound exploration,
  such as a changed letter in a name, can't be noticed.
- A damaged exploration is set aside, and the others load. A damaged starter starts afresh. A notice
  offers the damaged text as a file until you confirm discarding it. If nothing can be read, or the
  damage leaves it unclear where an exploration ends, the file has the whole text.
- An answer that a file has twice is kept once, and cells that were in doubt in older work open as
  unknown.

## What's proved, and what's only tested

The lists of proved rules above are about the code in site/src/rules, and the proofs cover that
code alone. Giving it what you entered, and wording and drawing its answers, is only tested.

A little more is proved of the page's buttons and keys, on Stet's experimental model of a page. It's
about which functions the page can call. That each button or key calls the right one, and that the
function passes on just what it was given, is only tested.

- Deleting an exploration, starting one over and discarding damaged text wait for you to confirm.
  That each touches just that one, and that nothing else throws work away, is only tested.
- An answer, an edit or a note is only saved after the check for other tabs' changes has passed, and
  has found the exploration still there. Starting over, Undo and Redo aren't covered. That the check
  notices the right changes, and that a form then closes, is only tested.
- Only the functions behind "Proved" and a property's "Remove" make a theorem. The theorems that Undo
  or a file brings back are only tested.
- An example that you enter, pick or correct is made from a form's answers. What the form opens with
  and shows, and that the example is then saved unchanged, is only tested.
- The rows that a paste puts in the table are just as the reader of tables gave them. That it's given
  the dialog's text is only tested.

The rest is only tested, in these ways.

- Three random sessions of 70 steps, with every kind of answer and edit, Undo and reloads, compare
  what the page draws with a plain model after each step. That goes down to each cell's kind and the
  examples that might break the conjecture. They have up to four properties. In a fourth session half
  the steps are pastes, whose previews are compared too.
- Reading a pasted table or more rows is compared cell by cell on generated tables, and so are the
  rules for its corner and its separator. Nothing proves that no row or cell is missed or misread.
- Each of the 11 ways of saving from a form is tried against 13 kinds of change in another tab, both
  heard and unheard. The card and the list of answers are tried against the same changes, unheard. A
  note is tried against shuffled ways of leaving its conjecture and coming back.
- Ten kinds of damage are tried at every character of some saved work, which is also cut short at
  every place. Other tests open older work.
- Which names lose their article is tried on generated names in several alphabets.
- The lines of generated reports are read back, and compared with the statements that they stand
  for. Generated names are read back from each kind of line in the export.
- The counts in the progress bar are compared with a verdict on each statement.
- The starters' sessions are written out in the tests. The numbers are checked against arithmetic.
  The groups and rings are entered by hand, and the tests check only that what their hints can't
  refute is a list of textbook theorems.
- Worked examples cover the first session above, saving, Undo, Cancel, the wording of statements,
  citations, refusals and new theorems' notes, the conventions, the notes in Look up, the order of
  the queue and of the columns, the warning of what goes with a property, and the map and its size
  on Results.
- Worked examples also cover the card's evidence, and its remark that a conjecture would follow from
  an open question. That the remark is true when it's made is proved, and so is the rule for whether
  any example would refute a statement.

## How fast it is

With 16 properties, 200 random examples and a fifth of the cells unknown, an answer took 0.1 to 0.3
seconds. With 1,000 it took 1.3 under `stet run`. Pasting 1,000 rows into those took 0.1 seconds to
preview, and 2.4 to save as a table of 1,500.

## The code

    stet test       # runs the tests, and needs Chromium
    stet prove      # proves the claims
    stet release    # writes the site to site/dist

| In site/src | What's there |
|-|-|
| rules/ | The logic, with no vars or views. Read logic, answers, cells, conjectures, exploration and queue, in that order |
| rules/admission, paste, table_text | Which examples a table takes, what pasted rows do to it, and how their text is read |
| rules/columns, replacement, notes | What adding or removing a property does to the cells, the theorems and the notes |
| starters/ | The three built-in explorations and their hints |
| map/ | Which arrows the map has, and where they go |
| saved_work.stet | What the browser keeps, and reading it back in spite of damage |
| projects.stet, session.stet | The page's state: what's saved, and what's being asked |
| basis.stet | What a save rests on, and whether another tab has changed that |
| views/ | Each part of the page, with its styles and its page tests |
| steps.tests | The helpers that the page tests share |
| model.tests, session.tests | The plain model, and the random sessions that compare the page with it |
| other_tabs.tests | Each way of saving, against each kind of change in another tab |

A new form gives one `Basis` both to its `ProjectDialog` and to the function in session.stet that
saves it, and gets a row in other_tabs.tests.

Of Stet's page parts, the page uses the look, data_table, zoomable, undo, uploads, icons, dialog,
toasts, tabs, menus, tooltips, shortcuts and MultiSelect. Look up has plain checkboxes in place of a
MultiSelect, since each property needs a row for its verdict anyway. The table isn't data_table's
editable grid, since a row has to be checked against the theorems as a whole.
