# Magic Square Workshop
A number toy for the terminal. Choose which groups of cells must share a total, type a few favorite numbers, and watch the forced cells fill themselves. It can then look for distinct whole numbers for the rest, and save the square as a card.

    stet build
    tmp/main        # in a terminal of at least 80 by 24

For a birthday of 22 December 1887, type `22 12 18 87` and Enter. The total becomes 139. Press `f` to find the rest, then `s`, a title and Enter. The card is saved as magic-card-1.svg in the current folder, for any web browser to show or print.

| Key | What it does |
|-|-|
| Arrows | Move. The total is below the last row, and can be typed too |
| `0`-`9`, `-` | Type a number. Enter or Space accepts it and goes to the next open cell |
| Backspace, Del | Erase |
| `<` `>` | Lower or raise your number by 1 |
| Tab | Go to the list of patterns, where Space chooses one and Del removes a shape |
| `n` | Draw a shape of your own |
| `f` | Search for up to 3 seconds. Press it again for another square |
| `s` | Save a card |
| `z`, `c`, `u`, `q` | Start over at a size from 3×3 to 8×8, clear the numbers, undo, quit |

Arrows in the cells preview what happens if the number at the cursor goes up by 1. In an open cell, `↓1` means that it has to go down by 1, and `(↓1)` that this is one of several ways to make room.

## What's proved
- In a finished square, every chosen group adds up to exactly the total, and your numbers are in their places.
- A number that fills itself is the only one that your choices allow there.
- An entry or a pattern is refused only if no square fits, even with fractions. The entries that are blamed are yours, and together with your change they already rule out every square.
- A search reports that time ran out exactly when it has. It says that it tried everything only after an attempt at its widest range of numbers that didn't give up.
- The program writes files only by a call that never replaces one.

## What's checked at run time
Each square that the search finds is checked to fit your choices and have distinct whole numbers, before it's shown.

## What's only tested
- Against a plain model: that every forced cell is filled, every contradiction is refused, no entry is blamed needlessly, and the freedom and the preview are right.
- Against trying every number on 3×3 squares: that a search only says there's no square when there's none. That covers the quick reasons that it gives, and that its widest range misses nothing.
- By examples: which cells each built-in pattern has, the keys, the search's clock, and that the screen and the card show what was worked out.
