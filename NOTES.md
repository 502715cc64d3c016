# Notes
## Open questions
None.

## Rules that always hold
1. Every group I chose adds up to exactly the same total in a finished square, and on its card.
2. A cell fills itself exactly when my choices force it, and with the number that they force.
3. An entry is refused only if it's contradictory. Then nothing changes, and the entries that I'm shown really do conflict with it.
4. A square that the search finds keeps my numbers, every cell is whole, and two cells are equal only if I typed both.
5. I'm told that no square fits only when no such square exists, and never because time ran out.
6. Saving a card never replaces a file that I already have.
7. What's entered is exactly the number that I typed, or nothing.
8. A date is entered whole or not at all. After one is accepted, my entries are just its numbers and my others outside its cells, with nothing left of an earlier date.
9. Arranging never loses, adds or alters a number of mine. Each is an entry as many times as before.
10. I'm told that no arrangement fits only when no placing of my numbers has a square, and never because time ran out.
11. Flipping never loses, adds or alters a number of mine.
12. Pressing `t` twice leaves me with the square that I had.
13. A card counts and draws each chosen group exactly once.

## Other rules
- Whole numbers are 0, 1, 2 and so on. An entry that forces a fraction or a negative number is accepted, with a warning.
- A repeat that I typed is never a reason that no square fits. While my cells have one, a found square's words say that only my numbers repeat, and a reason doesn't speak of distinct numbers. The total isn't a cell, so it's never a repeat.
- An entry is any integer that fits in 64 bits. A minus is a sign only as its first character. Anything else, such as 16/3, 1.5, 1,000 or 22-12-1887, isn't entered at all, and the screen says why. A comma or a period at the end is ignored.
- Any command, but no other key, accepts the number that's being typed.
- Forced numbers have no limit. One that's too wide for its cell ends in an ellipsis, and is shown in full below the square while the cursor is on it.
- Typing the number that a cell is already forced to have makes it an entry, which uses no freedom, and may repeat another entry.
- Freedom counts the total as a number to choose, even if no pattern is chosen.
- Choosing a pattern that contradicts the entries is refused as an entry would be. A new shape that does is kept in the list, unchosen.
- A conflict's entries are all marked in the square, even if the sentence that lists them has no room.
- Each spot of a quick reason is named or marked, at 80 by 24 and every size. Cells that can't all be whole have a star while the reason shows, and are named too if there are at most eight.
- Center is the middle four cells, or a cross of five if the side is odd. Corner blocks are 2×2 at every size.
- The search prefers numbers that are small and close together, and tries without 0 first. It declines numbers above 2^48, and says that a square may still exist.
- On 3×3 with Rows, Columns and Diagonals, `f` finds a square for any two numbers of up to eight digits, in any two cells, that have one. If only a few squares fit, the one that it finds may have a 0.
- The search can only try every possibility when the total is known.
- A time-out with no found square on the screen says that one may or may not exist, and suggests trying again or choosing fewer patterns.
- Searching again passes over the square on the screen, but may come back to an earlier one. If there's no other, time runs out and the square stays.
- What the search found isn't an entry. It goes at the next change other than a flip, and undo brings it back.
- Any finished square can be saved, even with repeats, negative numbers or fractions. The card highlights the cells that were typed.
- Groups with the same cells, even my own shapes, are one group on a card. Its map is where it first comes in the list of patterns.
- The dialog for a card starts with the last title that was typed.
- `q` asks first if there's an entry, a number being typed, a shape of my own (chosen or not) or a found square. What only undo could bring back doesn't count. During a search, `q` stops it first. It isn't a command while I draw a shape, choose a size, or type a title or a date.
- At that question, `y` quits, and any other key, even `Y`, only goes back to where I was. Ctrl-C always quits at once.
- A paste anywhere but in a card's title or a date enters nothing and runs no command, and the screen says that numbers have to be typed. It takes away the question about quitting, and never answers it.

### Dates
- `b` starts with an empty text, in which no letter is a command. Text that isn't a date stays, with an example. A date that's accepted or refused ends the question, and the cursor stays where it was.
- A date is three runs of one or two digits, with one slash, dash, period or space between them, which needn't be the same. Either the first or the last may have four digits. Spaces around it are ignored, and so is the calendar.
- Its numbers replace my entries from A1 on, in the order written, as one change. Four digits make two numbers, or on 3×3 just the second.
- A number that I type over or nudge stops being the date's, even if it ends up with the same value. If that change is refused, it's still the date's. If `a` moves equal numbers, either may count as the date's.
- After `u`, the last date is the one that it was before the undone change.
- A refused date leaves the last one. It blames only entries that would have stayed, and none if the patterns alone rule it out.
- The screen suggests `b` while there's no entry and no found square, and when what's typed in a cell reads as a date.

### Arranging
- `a` searches as `f` does, for 3 seconds in all, but may move the numbers in my cells. The size, the patterns and a typed total stay. With no number typed in a cell, or with a found square on the screen, it's just `f`.
- While a cell has a negative number that I typed, `a` doesn't search. It says at once that no arrangement fits because of that number, the first in reading order. A negative total, or a negative number that's only forced, doesn't count.
- It tries placings that move fewer numbers first, and passes over one that's slow to settle, so the screen never calls the moves the fewest. With three numbers on 3×3 and Rows, Columns and Diagonals chosen, they are the fewest. Among placings that move as many, it chooses at random.
- A number hasn't moved if its cell still has an entry of that value. Up to four moves are named, and more are counted.
- Success is one change, which one `u` takes back, even if my square was finished already and nothing had to move. A failure or a stop changes nothing, not even what undo does.
- Whenever the screen says that no square fits, or that `f` ran out of time without one, it suggests `a` if I've typed a number in a cell, and none of those is negative. That never cuts off the reason. If it has no room after the reason, it goes in the sidebar. A reason of two lines leaves one for the words above it.

### Flipping
- `t` makes each row the column of the same number. My entries and a found square move, with no new search. The size, a typed total, the cursor and the patterns stay, and so do the cells of my shapes.
- A total that I didn't type is whatever the flipped numbers force. With Rows alone, a flipped date leaves it open.
- A flip is one change, which one `u` takes back, even if no number had to move.
- A flip is refused, and changes nothing, if my flipped entries would contradict the chosen patterns. The entries to blame are named and marked where they still are.
- It's also refused if a found square would no longer add up, since dropping that square would break rule 12.
