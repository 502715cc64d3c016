# Reviews
## 2027-01-09, at 2edd126
No bug found.

### What I tried
All of it was typed into the built program on a terminal.
- About 8,600 random steps on 3×3 to 8×8, against an exact model of my own: entries, dates, patterns, shapes, `t`, `f`, `a`, `u`, `c`, `z` and `s`. The cells, the freedom, the blame for each refusal, and the numbers and highlights of 219 cards all agreed with it. There were 1,710 flips, 216 of them with a found square, and 158 refused ones.
- `a` on 210 birthdays on 3×3, about half of them flipped, against every placing. It always moved the fewest, or rightly said that none fits.
- `f` on 360 birthdays on 4×4, with no time-out. `f` or `a` on 119 puzzles of every size, with whole years, tight and huge totals, and numbers up to 2^48.
- Odd numbers and dates, such as `+5`, `1_000`, `1e3`, `٣`, 2,000 digits, and pastes with tabs and line ends. Ctrl-C during a date, a title, a shape, a search and the question about quitting. Resizing from 1×1 to 500×200.
- Saving where the name is taken by a link, a broken link, a folder or a pipe, in a folder that was removed, and from two workshops at once. Titles with markup, control characters, bad UTF-8 and 100,000 letters.
- 8×8 with up to 70 shapes and 19-digit entries. An arrow or `t` took under 0.1 s, and each search ended on time.

### For the owner to decide
README.md or NOTES.md allows each of these, but they could hurt a user.
1. **A second date keeps parts of the first.** On 4×4, `b22/12/1887` and then `b9.3.05` give the top row 9 3 5 87, with no warning, and `f` builds the square around that 87. After `22/12/1887` and `t`, the old date stays in column A: `9/3/2005` is refused, and `9/3/05` is accepted but leaves no square. Should a date replace the whole of the last one?
2. **With lopsided patterns, a found square can hardly ever be flipped.** Drop Columns, enter `22/12/1887`, and press `f` and `t`: 10 of 10 found squares were refused. The ticket says that a found square flips. This is the open question in NOTES.md.
3. **`f` can keep timing out on a 3×3 that has a square.** With 7 in A1 and 19871222 in B1, it timed out 5 times out of 5, and advised fewer patterns. `a` finds a square in a second, and moves nothing.
4. **`f` also advises trying again where that can't help.** 6×6 and 8×8 with Corners and Center chosen only time out. Those two groups use up both diagonals' totals, so the diagonals' other cells would all have to be 0. README.md gives 6×6 with Corner blocks as another.
5. **One key can lose a found square for good.** `u` right after `f` drops it, there's no redo, and the next `f` finds a different one. After `c`, `q` quits without asking, though `u` could still have brought the square back.
