# Reviews
## 2027-01-09, at 2edd126
No bug found.

### What I tried
All of it was typed into the built program on a terminal.
- About 8,600 random steps on 3×3 to 8×8, against an exact model of my own: entries, dates, patterns, shapes, `t`, `f`, `a`, `u`, `c`, `z` and `s`. The cells, the freedom, the blame for each refusal, and the numbers and highlights of 219 cards all agreed with it. There were 1,710 flips, 216 of them with a found square, and 158 refused ones.
- `a` on 210 birthdays on 3×3, about half of them flipped, against every placing. It always moved the fewest, or rightly said that none fits.
- `f` on 360 birthdays on 4×4, with no time-out. `f` or `a` on 119 puzzles of every size, with whole years, tight and huge totals, and numbers up to 2^48.
- Odd numbers and dates, such as `+5`, `1_000`, `1e3`, `٣`, 2,000 digits, and pastes with tabs and line ends. Ctrl-C during a date, a title, a shape, a search and the question about quitting. Resizing from 1×1 to 500×200.
- Saving where the name is taken by a link, a broken link, a folder or a pipe, in a folder that was removed, and from two workshops at once. Titles with markup, control characters, bad UTF-8 and 100,000 letters.
- 8×8 with up to 70 shapes and 19-digit entries. An arrow or `t` took under 0.1 s, and each search ended on time.

### For the owner to decide
README.md or NOTES.md allows each of these, but they could hurt a user.
1. **A second date keeps parts of the first.** On 4×4, `b22/12/1887` and then `b9.3.05` give the top row 9 3 5 87, with no warning, and `f` builds the square around that 87. After `22/12/1887` and `t`, the old date stays in column A: `9/3/2005` is refused, and `9/3/05` is accepted but leaves no square. Should a date replace the whole of the last one?
2. **With lopsided patterns, a found square can hardly ever be flipped.** Drop Columns, enter `22/12/1887`, and press `f` and `t`: 10 of 10 found squares were refused. The ticket says that a found square flips. This is the open question in NOTES.md.
3. **`f` can keep timing out on a 3×3 that has a square.** With 7 in A1 and 19871222 in B1, it timed out 5 times out of 5, and advised fewer patterns. `a` finds a square in a second, and moves nothing.
4. **`f` also advises trying again where that can't help.** 6×6 and 8×8 with Corners and Center chosen only time out. Those two groups use up both diagonals' totals, so the diagonals' other cells would all have to be 0. README.md gives 6×6 with Corner blocks as another.
5. **One key can lose a found square for good.** `u` right after `f` drops it, there's no redo, and the next `f` finds a different one. After `c`, `q` quits without asking, though `u` could still have brought the square back.

## 2027-01-09, at e98b9c4
One small bug, which shows only on some terminals. I found no wrong number, lost work or panic.

### Bug
1. **Backspace doesn't erase in the square, if the terminal sends it as Ctrl-H.**
   - Input: a terminal whose Backspace sends the byte 0x08, as terminfo's vt100 and vt220 do. I ran it with `TERM=vt220` and `stty erase ^H`. On a fresh 4×4, type `23`, Backspace, `2` and Enter.
   - Right answer: A1 is 22. README.md says that Backspace erases, and on the same terminal it does in a date and in a card's title.
   - What it did: it ignored the key without a word, and entered 232. Nor does the key erase an entry. After `22-`, the screen says "Backspace corrects it", but it doesn't. Del works, and so does a Backspace that sends 0x7f, as most do.

### What I tried
I looked where the last review didn't. All of it was typed into the built program on a terminal.
- About 3,800 screens of 500 random puzzles, 3×3 to 8×8 and some with shapes, against an exact model of my own. The preview's arrows, amounts and parentheses agreed with it, as did the spots that "must move", the cells that a warning names or stars, and the maps on 468 cards. I didn't check "the total is too small".
- `a` on 901 sets of three numbers anywhere on 3×3, with repeats, typed totals and up to 19 digits, against every placing. It always moved the fewest, or rightly said that none fits.
- `a` on 1,180 birthdays on 4×4, most with more patterns. Each square added up and kept the numbers, and each named move ended where it said.
- `f` on 282 puzzles from 5×5 to 8×8, each made from part of a known square. It finished them all. Also `f` on 15 choices of patterns at every size, blank and with two birthdays.
- Getting a found square and a shape back with `u` after `z`, `c`, a date, a nudge, a pattern or removing the shape. 5,000 nudges on 8×8, and as many undos.
- Tab, arrows and editing keys in a date and a title, keys with modifiers, and typing ahead of a search.
- Titles in Hindi, Thai, Persian, Hebrew, Japanese and joined emoji, typed and pasted. I read the cards' text, but had no browser to draw them. Saving beside 3,000 cards, and a save that's cut short, which leaves no file.
- Ctrl-Z and `fg` during a search and a date, four signals, closing the terminal, having no terminal, and piping the program into itself.

### For the owner to decide
The last review's five points are still open. These are new, and nothing rules them out.
1. **A card counts a group twice if two patterns have it.** On 4×4, also choose Center, Corner blocks and Every 2×2 block, and press `f` and `s`. The card says "Each of these 24 groups adds up to 34", but there are only 19, and five of its maps are repeats.
2. **With Broken diagonals or Every 2×2 block on 4×4, `a` advises trying again for a birthday that repeats a number.** It timed out on 35 of 593 birthdays, and each of those had a repeat. `6/6/1970` with Broken diagonals has no arrangement: cells two apart on a diagonal add up to half the total, so the two 6s either force another equal pair, or leave no room for 70. NOTES.md allows the time-out, but nothing tells the user that trying again can't help.
