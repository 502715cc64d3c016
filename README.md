# Magic Square Workshop
A number toy for the terminal. Choose which groups of cells must share a total, type a few favorite numbers, and watch the forced cells fill themselves. It can then look for distinct whole numbers for the rest, and save the square as a card. Your own numbers may repeat, as in `11 11 19 90`: two cells of a searched square are equal only if you typed both.

    stet build
    tmp/main        # in a terminal of at least 80 by 24

For a birthday of 22 December 1887, press `b`, type `22/12/1887` and Enter. The top row becomes 22 12 18 87, and the total 139. Press `f` to find the rest, then `s`, a title and Enter. The card is saved as magic-card-1.svg in the current folder, for any web browser to show or print.

On 3×3 that birthday has no square in the top row. Press `a`, and the workshop moves your numbers until one fits, and says how, as in "Moved 22 from A1 to C2". One `u` takes that back. If you've typed a negative number in a cell, no arrangement can fit, and `a` says so at once.

For a birthday down the left side, press `t`. Each row becomes a column, and a square that was found flips with your numbers. The patterns don't flip. So with only one of Rows and Columns, or with a lopsided shape, a flip is refused if the numbers would no longer add up.

A new date takes away what's left of the last one, wherever `t` or `a` has moved it. A number that you've since typed over or nudged is no longer the date's. Like your other entries, it stays unless the new date fills its cell.

| Key | What it does |
|-|-|
| Arrows | Move. The total is below the last row, and can be typed too |
| `0`-`9`, `-` | Type a number, with any minus first. Enter or Space accepts it and goes to the next open cell |
| `b` | Type or paste a date, such as `22/12/1887`, `2005-03-09` or `9.3.05`, for the top row. A year of four digits makes two numbers, or on 3×3 just the second |
| Backspace, Del | Erase. Ctrl-H is Backspace too, since some terminals send it for that key |
| `<` `>` | Lower or raise your number by 1 |
| Tab | Go to the list of patterns, where Space chooses one and Del removes a shape |
| `n` | Draw a shape of your own |
| `f` | Search for up to 3 seconds. Press it again to look for a different square |
| `a` | Search as `f` does, but move your numbers to other cells if that helps. It prefers to move fewer, and keeps a total that you typed |
| `t` | Flip the square, so that the top row runs down the left side. Press it again to flip it back |
| `s` | Save a card |
| `z`, `c`, `u`, `q` | Start over at a size from 3×3 to 8×8, clear the numbers, undo, quit. If there's a square to lose, `q` asks first, and `y` quits |

Arrows in the cells preview what happens if the number at the cursor goes up by 1. In an open cell, `↓1` means that it has to go down by 1, and `(↓1)` that this is one of several ways to make room. A `*` marks cells that can't all be whole.

A search can run out of time on a puzzle that has no square, such as 6×6 with Corner blocks. So a time-out means that a square may or may not exist. Try again, or choose fewer patterns. The same goes for `a`, which may also pass over a placing that's slow to settle, and so move more numbers than it had to.

## What's proved
These hold at every size, for any shapes and numbers. They don't rule out a crash, and they take Stet's libraries on trust, such as its big integers.

The proofs are about what the workshop holds, and not how you reach it or see it. These are only tested: what each key does and to which cell, reading a number or a date from your text, which cells a date goes in, which cells each built-in pattern has, and drawing the screen and the card.

### Entering numbers
- In a finished square, every chosen group adds up to exactly the total, and your numbers are in their places.
- A cell fills itself exactly when your choices allow only one number there, and with that number.
- An entry, a date or a pattern is refused exactly when the groups could no longer share a total, even with fractions, negative numbers or repeats.
- The entries that a refusal blames are yours, and not ones that the change would replace. They really do conflict with your change, and wouldn't if any one were left out.
- A refusal leaves your numbers, your patterns, the found square and the undo history as they were. (A new shape that's refused is then added to the list, unchosen, as a change of its own.)
- Entering or erasing a number leaves your other numbers as they were.
- A date is entered whole or not at all. It replaces the entries in the cells that it fills, and those that the workshop holds to be left of the last date, and no others. A refused date blames none of those.
- The entries that it holds to be the last date's are always on the square. They start as just that date's numbers, follow a flip, and lose just the one that you type over or nudge. That they follow `a` and undo, and last through other changes, is only tested.

### Searching and arranging
Here a square *fits* if it also has only whole numbers (0, 1, 2 and so on) in its cells, and two are equal only where you typed both. That `f` or `a` finds one when there is one is only tested.

- The workshop concludes that no square fits only if none fits the puzzle on the screen. That goes for the warning below the square, and for a search that has tried everything. The reason that a warning gives, and the cells that it names, are only tested.
- It concludes that no arrangement fits only if no square fits, whichever cells your numbers are moved to.
- `a` blames a negative number, without searching, exactly when you've typed one in a cell, and the number that it blames is one of those.
- `f` and `a` report a time-out exactly when their timer says that time is up. The timer itself is only tested. The words for a time-out, or for stopping `a`, leave open whether a square exists.
- A found square is never out of date. After any change or undo, it's either gone or fits your current numbers and patterns.
- Arranging never loses, adds or alters a number of yours: each is an entry as many times as before, in a cell of its own. The size, the patterns and a total that you typed stay.
- Arranging that fails or is stopped leaves your numbers, your patterns, the found square and the undo history as they were.

### Flipping
- Flipping never loses, adds or alters a number of yours. Each entry, and each number of a found square, trades its row and column. The size, the patterns, the cursor and a total that you typed stay.
- Flipping twice leaves your numbers, your patterns and the found square as they were.
- A flip is refused only if your flipped entries would contradict the chosen patterns, or if a chosen group of the found square would no longer add up. Then nothing changes. Any entries that are blamed are yours, and the conflict needs each of them.

### Saving
- A card is made from the finished square that's on the screen. The program writes no other file, and never replaces one.

## What's checked at run time
- Each square that the search finds is checked before it's shown: it fits your choices, every cell is whole, and two cells are equal only if you typed both. The check is proved to pass just such squares.
- In each round of arranging, the puzzle is checked to be the one that it started from.
- Each chosen group is checked to have cells, all on the board and none twice.

## What's only tested
- Against a plain model: the count of freedom, on every board and with entries of any size, and the preview, on 3×3 and 4×4.
- Against the same model, through long sessions of keys on 3×3 and 4×4: the numbers that the screen and the cards show, and that the key which ends a refused entry does nothing more.
- Against a model of whose entries are whose, through long sessions on 3×3 to 5×5: that a date leaves just its numbers and your others outside its cells, whatever came between.
- That an entry is exactly the number that you typed or nothing, on generated keys.
- That each spot of a quick reason is named or starred at 80 by 24, at every size.
- That both kinds of Backspace do the same in every mode, on generated keys.
- When `q` asks, that any key but `y` only goes back, and that a paste outside a title or a date enters nothing.
- That the search finds a square when there's one: against trying every number on 3×3 and 4×4 with small totals, and on puzzles up to 5×5 made from a known square. Some of the 3×3 and 4×4 ones have typed repeats. With the total open it can't try everything, so it may only time out.
- That on 3×3 with Rows, Columns and Diagonals, `f` finds a square for two numbers of up to eight digits that have one, in each pair of cells, on puzzles made from a known square.
- That `a` finds an arrangement when there's one, and how many numbers it moves: with three small numbers on 3×3, against every square, that they're the fewest. For larger numbers and boards, by examples.
- Which texts are dates, which numbers they give and where those go, the words for the moves, and that one `u` takes back a date, an arrangement or a flip.
- That a flip leaves each built-in pattern with the same groups, except that Rows and Columns trade theirs, at every size. So with both or neither of those, and no shape chosen, it's never refused.
- When the screen suggests `a` or `b`, and that the reason beside `a` is whole at 80 by 24, at every size.
- That searching again finds a different square when there's one, on 3×3.
- Which cells each built-in pattern has, at every size.
- That a card counts and draws each chosen group exactly once, even if several patterns or shapes have it, at every size.
- By examples: which cells a quick reason is about, that a typed repeat is never one, the words for a found square, the other keys, that undo brings back the earlier puzzle, the search's clock, and the card's title.
- That nothing panics, on generated keys.
