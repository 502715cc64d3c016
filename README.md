# Magic Square Workshop
This is a number toy for the terminal, with which you can make a magic square around a friend's birthday. You choose which groups of cells must share a total, and type a few favorite numbers. The workshop fills each cell that your choices force, searches for the rest, and saves the square as a card.

## Make a birthday card
Build the workshop in this folder, and run it in a terminal of at least 80 columns by 24 rows.

    stet build
    tmp/main

It starts with an empty 4×4 square. For a birthday of 22 December 1887:

1. Press `b`, type `22/12/1887` and press Enter. The top row becomes 22 12 18 87, and the total becomes 139.
2. Press `f`. The other cells fill, and the screen says "Every number is whole and distinct."
3. Press `s`, type `For Ada` and press Enter. The screen says "Saved as magic-card-1.svg".
4. Press `q` and then `y` to quit.

The card is in the current folder, and any web browser can show or print it. If that name is taken, the card gets the next number.

## What the words mean
- Cells are named as in a spreadsheet. **A1** is at the top left, B1 is to its right, and A2 is below it.
- A **spot** is a place for a number: any cell, or the total, which is below the last row.
- An **entry** is a number that you typed in a spot. Numbers that were forced or found aren't entries.
- A **group** is a set of cells that must add up to the total, and a **pattern** is a set of groups that you choose together.
- The **free choices** are how many more numbers you can choose before every spot is forced.
- A square **fits** if it has your entries, each chosen group adds up to the total, and every cell is a whole number (0, 1, 2 and so on). Two cells may be equal only if you typed both, as in `11 11 19 90`.
- A **quick reason** is a reason that no square fits, which the workshop sees without searching, such as "A2 is a fraction". It appears as a warning below the square.

## The patterns
Rows, Columns and Diagonals are chosen at the start.

| Pattern | Its groups |
|-|-|
| Rows | Each row |
| Columns | Each column |
| Diagonals | The two diagonals from corner to corner |
| Broken diagonals | The other diagonals, which run off one edge and go on from the opposite one |
| Corners | The four corner cells |
| Center | The middle four cells, or a cross of five if the side is odd |
| Corner blocks | The 2×2 block in each corner |
| Every 2×2 block | Each 2×2 block, wherever it is |
| Shape 1, Shape 2 and so on | The cells that you picked for a shape of your own |

## The keys
| Key | What it does |
|-|-|
| Arrows | Move the cursor to another cell, or down to the total |
| `0`-`9`, `-` | Type a number, with any minus first. Enter or Space accepts it, and goes to the next open spot |
| `b` | Type or paste a date for the top row, such as `22/12/1887`, `2005-03-09` or `9.3.05`. A year of four digits makes two numbers, or on 3×3 just the second |
| Backspace, Ctrl-H, Del | Erase the last character, or else the entry at the cursor |
| `<` `>` | Nudge the entry at the cursor down or up by 1 |
| Tab | Go to the list of patterns, or back. There Space chooses or drops a pattern, and Del removes a shape |
| `n` | Draw a shape. Space picks each cell, and Enter finishes it |
| `f` | Search for up to 3 seconds for a square that fits. Press it again to look for a different one |
| `a` | Arrange: search as `f` does, but move your numbers to other cells if that helps |
| `t` | Flip the square, so that the top row runs down the left side. Press it again to flip it back |
| `s` | Save a finished square as a card |
| `z` | Start over, at a size from 3×3 to 8×8 |
| `c` | Clear the numbers |
| `u` | Undo the last change |
| `q` | Quit. If there's a square to lose, it asks first, and `y` quits. Ctrl-C quits at once |

## Going further
**The preview.** Arrows in the cells show what happens if the number at the cursor goes up by 1. In an open cell, `↓1` means that the cell has to go down by 1, and `(↓1)` means that this is one of several ways to make room.

**Refusals and warnings.** An entry that contradicts your other choices is refused, and the screen names the entries in its way. One that only forces a fraction or a negative number is accepted, with a warning. A `*` marks cells that can't all be whole.

**Arranging.** On 3×3, no square fits with 22 12 87 in the top row. Press `a`, and the workshop moves your numbers until one fits, and says how, as in "Moved 22 from A1 to C2". It prefers to move fewer, and one `u` takes the moves back. If you've typed a negative number in a cell, no arrangement can fit, and `a` says so at once.

**Flipping.** `t` makes each row a column, and a square that was found flips with your entries. The patterns don't flip. So with only one of Rows and Columns, or with a lopsided shape, a flip is refused if the numbers would no longer add up.

**A second date.** A new date takes away what's left of the last one, wherever `t` or `a` has moved it. A number that you've since typed over or nudged is no longer the date's. Like your other entries, it stays unless the new date fills its cell.

**Time-outs.** If a search runs out of time, a square may or may not exist, so try again or choose fewer patterns. That can happen on a puzzle that has no square, such as 6×6 with Corner blocks. `a` may also pass over a placing of your numbers that's slow to settle, and so move more of them than it had to.

## What's proved
These hold at every size, for any shapes and numbers. They're about what the workshop holds, and not about the keys or the drawing. They don't rule out a crash, and they take Stet's libraries on trust, such as its big integers.

**Your numbers add up.**
- In a finished square, every chosen group adds up to exactly the total, and your entries are in their places.
- A cell fills itself exactly when your choices allow only one number there, and with that number.
- After any change or undo, a found square is either gone or still fits.

**A refusal is fair, and changes nothing.**
- An entry, a date or a pattern is refused exactly when the groups could no longer share a total, even with fractions, negative numbers or repeats. A flip is refused only for that, or because a found square would no longer add up.
- The entries that are blamed are yours, and not ones that the change would replace. They really do conflict with it, and wouldn't if any one were left out.
- A refusal leaves your entries, your patterns, the found square and the undo history as they were. So does arranging that fails or is stopped. (A refused shape is then added to the list, unchosen, as a change of its own.)

**Your numbers aren't lost.**
- Entering or erasing a number leaves your other entries as they were.
- A date is entered whole or not at all. It replaces just the entries in its cells, and those that the workshop has marked as the last date's. The marks start on just that date's numbers, are always on entries, and follow a flip. Typing over or nudging a number takes off just its mark.
- Neither arranging nor flipping loses, adds or alters an entry, and both keep the size, the patterns and a total that you typed. Arranging gives each number a cell of its own.
- A flip trades the row and column of each entry and each found number, and leaves the cursor. Two flips leave your entries, your patterns and the found square as they were.

**"No" means no.**
- The workshop concludes that no square fits only if none does, whether by a quick reason or by a search. It concludes that no arrangement fits only if no square does, whichever cells your numbers are moved to.
- `a` blames a negative number, without searching, exactly when you've typed one in a cell, and it blames one of those.
- `f` and `a` report a time-out exactly when their timer says that time is up. The words for a time-out or a stop leave open whether a square exists.

**A card is safe to save.**
- It's made from the finished square that's on the screen. The program writes no other file, and never replaces one.

## What's checked each time it runs
- Each square that a search finds is checked to fit before it's shown. That check is proved to pass only squares that fit.
- In each round of arranging, the puzzle is checked to be the one that it started from.
- Each chosen group is checked to have cells, all on the board and none twice.

## What's only tested
None of these is proved. A model here is a separate, plain version of the rules that the tests compare the program with.

| Subject | What's tested | How |
|-|-|-|
| Keys | What each key does and to which cell, including pastes and the question about quitting | By examples |
| | That an entry is exactly what you typed or nothing, that Ctrl-H does just what Backspace does, and that nothing crashes | On generated keys |
| The screen | The count of free choices, and the preview | Against a model: the count at every size, and the preview on 3×3 and 4×4 |
| | The numbers that the screen and the cards show, and that the key which ends a refused entry does nothing more | Against a model, through long sessions on 3×3 and 4×4 |
| | Which reason a warning gives, which cells it's about, when `b` is suggested, and the other words | By examples |
| | That each spot of a quick reason is named or starred, and when `a` is suggested without cutting the reason off | At every size, at 80 by 24 |
| Patterns | Which cells each one has, and that a flip only trades Rows and Columns | At every size |
| Dates | Which texts are dates, which numbers they give, and which cells those go in | By examples |
| | That the marks on the last date follow `a` and undo, and last through other changes | Against a model, through long sessions on 3×3 to 5×5 |
| Searching | That `f` finds a square when there is one | Against trying every number on small 3×3 and 4×4 puzzles, and on puzzles up to 5×5 that were made from a known square |
| | That it does so on 3×3 for any two numbers of up to eight digits, and that searching again finds a different square | On 3×3 with Rows, Columns and Diagonals, from known squares |
| | The timer | By examples |
| Arranging | That `a` finds an arrangement when there is one, and how few numbers it moves | Against every square for three small numbers on 3×3, and otherwise by examples |
| Undo | That one `u` brings back the earlier puzzle, even after a date, an arrangement or a flip | By examples |
| Cards | That a card counts and draws each chosen group exactly once | At every size |
| | Its title | By examples |

To run the proofs and the tests, use `stet prove --thorough` and then `stet test --thorough --scripts`.
