# Notes
## Open questions
None.

## Rules that always hold
1. Every group I chose adds up to exactly the same total in a finished square, and on its card.
2. A cell fills itself exactly when my choices force it, and with the number that they force.
3. An entry is refused only if it's contradictory. Then nothing changes, and the entries that I'm shown really do conflict with it.
4. What's entered is exactly the number that I typed, or nothing.
5. A date is entered whole or not at all. After one is accepted, my entries are just its numbers and my others outside its cells, with nothing left of an earlier date.
6. A square that a search finds keeps my numbers, every cell is whole, and two cells are equal only if I typed both.
7. I'm told that no square fits, or that no arrangement does, only when none exists, and never because time ran out.
8. Neither arranging nor flipping ever loses, adds or alters a number of mine. Each is an entry as many times as before.
9. Pressing `t` twice leaves me with the square that I had.
10. A card counts and draws each chosen group exactly once.
11. Saving a card never replaces a file that I already have.

## Other rules
These are the ones that neither SPEC.md nor README.md gives.

### Numbers and patterns
- An entry is any integer that fits in 64 bits. A comma or a period at the end is ignored. Anything else, such as 16/3, 1.5, 1,000 or 22-12-1887, isn't entered at all, and the screen says why.
- Any command, but no other key, accepts the number that's being typed.
- A paste anywhere but in a card's title or a date enters nothing and runs no command, and the screen says that numbers have to be typed.
- Forced numbers have no limit. One that's too wide for its cell ends in an ellipsis, and is shown in full below the square while the cursor is on it.
- Typing the number that a cell is already forced to have makes it an entry, which uses no free choice, and may repeat another entry.
- The total counts as a free choice, even if no pattern is chosen.
- A conflict's entries are all marked in the square, even if the sentence that lists them has no room.
- A new shape takes the first name that's free, and goes at the end of the list.

### Dates
- `b` starts with an empty text, in which no letter is a command. Text that isn't a date stays, with an example. A date that's accepted or refused ends the question, and doesn't move the cursor.
- A date is three runs of one or two digits, with one slash, dash, period or space between them, which needn't be the same. Either the first or the last may have four digits. Spaces around it are ignored, and so is the calendar. Its numbers go in from A1 on, in the order written.
- A number that I type over or nudge stops being the date's even if it ends up with the same value, but not if that change is refused. If `a` moves equal numbers, either may count as the date's.
- After `u`, the last date is the one that it was before the undone change.
- A refused date blames no entry if the patterns alone rule it out.

### Searching
- The search prefers numbers that are small and close together, and tries without 0 first, though it may need one if only a few squares fit. It declines numbers above 2^48, and says that a square may still exist.
- It can only try every possibility when the total is known.
- Searching again passes over the square on the screen, but may come back to an earlier one. If there's no other, time runs out and the square stays.
- A found square goes at the next change other than a flip, and undo brings it back.

### Arranging and flipping
- With no number typed in a cell, or with a found square on the screen, `a` is just `f`.
- If I've typed several negative numbers in cells, `a` names the first in reading order. A negative total, or a negative number that's only forced, doesn't keep `a` from searching or from being suggested.
- The screen never calls the moves the fewest, though with three numbers on 3×3 and Rows, Columns and Diagonals chosen, they are. Among placings that move as many, `a` chooses at random.
- A number hasn't moved if its cell still has an entry of that value. Up to four moves are named, and more are counted.
- An arrangement or a flip is one change for `u`, even if no number had to move.
- A refused flip names and marks the entries to blame where they still are.

### Warnings and hints
- A repeat that I typed is never a reason that no square fits. While my cells have one, a found square's words say that only my numbers repeat, and a reason doesn't speak of distinct numbers. The total isn't a cell, so it's never a repeat.
- Cells that can't all be whole have a star while that reason shows, and are named too if there are at most eight.
- Whenever the screen says that no square fits, or that `f` ran out of time without one, it suggests `a` if I've typed a number in a cell, and none of those is negative. If that has no room after the reason, it goes in the sidebar. A reason of two lines leaves one for the words above it.
- The screen suggests `b` while there's no entry and no found square, and when what's typed in a cell reads as a date.

### Cards
- Any finished square can be saved, even with repeats, negative numbers or fractions. The card highlights the cells that were typed.
- Groups with the same cells, even my own shapes, are one group on a card. Its map is where it first comes in the list of patterns.
- The dialog starts with the last title that was typed. A blank title gives "A magic square for you".

### Quitting
- `q` asks first if there's an entry, a number being typed, a shape of my own (chosen or not) or a found square. What only undo could bring back doesn't count. During a search, `q` stops it first. It isn't a command while I draw a shape, choose a size, or type a title or a date.
- Any key but `y`, even `Y`, only goes back to where I was. A paste takes the question away, and never answers it.
