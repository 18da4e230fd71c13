# Reviews

## 2027-01-09, of f789b48

I read the rules and the views, and drove the built page in Chromium. I tried:

- About 60 pastes and files, with odd separators, quotes, marks, short rows and names.
- Three whole sessions of seven properties, answered by proofs, open questions, picks and pastes.
  Each card, cell and count agreed with a brute-force check, and none of them ended early.
- Double clicks, keys inside dialogs and menus, full storage, no rows, no properties, and two tabs,
  also with one frozen or brought back by Back.
- 16 properties with 3,000 rows, and with 443 theorems. No step took over two seconds.

I saw no wrong verdict and no panic. "PQR" below is the table of TICKET.md.

### Bugs, worst first

1. **A pasted list of names loses its first name.** In PQR, paste the three lines `S`, `T` and `U`.
   README.md says "With no headings, it adds just names", and that a paste is taken whole or not at
   all. So all three should be added, or the dialog should say that a first row is needed. It says
   "2 examples will be added", and saves T and U with no word about S. For `S` alone, it says
   "Nothing would change."
2. **Some sound pastes are refused if a name has a comma,** as the groups' own SL(2, 5) does. In PQR,
   paste either of these, where → is a tab and a slash ends a line:
   - `name / SL(2, 5) / S₄`, which is one column of a spreadsheet.
   - `name→A / SL(2, 3)→x / SL(2, 5) / SL(2, 7)`, whose short rows leave off a blank.

   README.md allows both just names and short rows, so each row should be added. Both are refused
   with "The row of “SL(2” is longer than the first row", though no row has that name.
3. **The card says something false when the table is empty.** Start from the table `name,A,B`, and
   take up "A ⇒ B" under Look up. The card says "The table is empty, so any example will refute
   this." Only one that's A and not B will. Add one that's both, and the statement is still unsettled.
4. **Undo stops after 200 steps.** In a table of 12 properties and 60 random rows, leave 205
   questions open, and press Undo 210 times. README.md says that Undo lasts until you reload, switch
   explorations or use another tab, so none should be left open. Five are.

### Gaps for the owner to decide

- **A × that means no is read as yes, if the paste has no ✓.** In PQR, `name, A, B / S, ×, ×` makes S
  both A and B. With `T, ✓, ×` below it, it's refused as unclear. So a sheet of ✓ and × is caught as
  a whole, but one new row of it may not be. The dialog doesn't show a new row's answers.
- **A table with spaces between its cells is taken as names.** `name A B / S 1 0 / P 0 0` adds the
  examples "S 1 0" and "P 0 0", and doesn't update P. The dialog does show those names.
- **Names that look alike make two rows,** since they have to match exactly. I saw that with a
  zero-width space, and with a line break that was CRLF in a loaded file and LF when pasted.
- **The results leave out a spare theorem's note.** Prove "A ⇒ C", "A ⇒ B" and "B ⇒ C", each with a
  note, and Results has only the last two. A proof that cites the first then points at nothing there.
- **An example's form can write over a save that its tab hasn't heard of.** With Q's form open, I put
  a table in storage in which Q is B. Saving the form made that unknown again, with no notice. I had
  to stage this: real tabs always heard in time, and closed the form, losing what was in it.
- **Saved work can be lost or changed with no notice,** as README.md says. A paste was gone after I
  killed the browser three seconds later, and a changed digit in storage turned R's C to yes.

## 2027-01-09, a second review, of 67deb5d

The code is as it was, so the four bugs above are still open. I drove the built page in Chromium,
and looked where that review didn't:

- About 6,000 random steps in 150 sessions of up to seven properties: answers, withdrawals, Undo,
  Redo, reloads, correcting and removing examples, and adding, renaming and removing properties. The
  table, the counts and the map agreed with a brute-force check at each step, and so did Look up and
  Results at about every fourth.
- Odd names and tables in New, and saved files that were cut short, reformatted or edited by hand.
- Each starter to its end by hints, Undo of starting over, typing in the middle of a note, keys once
  a dialog has lost the focus, blocked storage, and Add property while another tab renames a row.
- 16 properties with 10,000 rows, where an answer took seven seconds.

I saw no wrong verdict and no panic.

### One new bug

1. **A property that begins with the variable a loses it, so the results state another theorem.**
   Under New, paste `name, a b = b a, a a = a / P, 1, 1 / Q, 1, 0 / R, 0, 0`, and press Proved.
   Results and the export should have "a a = a ⇒ a b = b a", since that's what the card asked, and
   README.md says that names show as typed. Both have "a = a ⇒ b = b a", which is false. The table's
   headings and the map lose the letter too, and `a * b = b * a` becomes "* b = b * a". Also,
   `name, a b = a, b = a / P, 1, 1` is refused with "Two properties are called “b = a”", though only
   one is.

### More gaps for the owner to decide

- **New takes a table that lacks its headings or its names, with no warning.** `P, 1, 0 / Q, 0, 1 /
  R, 1, 1` loses P, and has properties called 1 and 0. `A, B, C / 1, 0, 1 / 0, 1, 1` loses A.
- **A subheading in a sheet becomes an example with no to everything.** In `name, A, B / Small groups /
  P, 1, 1 / Q, 0, 1`, "Small groups" refutes "Every object is B", so that's never asked.
- **The results don't say which theorem a note belongs to.** Prove "A ⇒ B" with no note, and "A ⇒ C"
  with "See Smith". The export has "A ⇒ B + C" with "See Smith" under it, as if that proved both.
- **The map can't tell long names apart.** "has a finitely generated centre" and "has a finitely
  generated Frattini subgroup" are both drawn as "has a finitely generate…".
- **The map leaves out an open "A ⇒ B" if no example is known to be A.** And once "Every object is B"
  is left open, a complete exploration's map can still call "A ⇒ B" conjectured.
- **A starter's conventions can't be changed.** Rename Finite groups to "Infinite groups", and its
  results still begin "Here a group is finite".
- **A column of properties that's pasted under From properties becomes one property,** such as
  "commutative associative idempotent". The field does ask for commas.
