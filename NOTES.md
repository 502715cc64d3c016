# Notes
## Open questions
- Does "whole numbers" include 0 and negative numbers? Here it means 0, 1, 2 and so on, since a year such as 2000 puts a 0 in a birthday. A negative number can be typed or forced, but then the search has nothing to find.
- Is an entry that forces a fraction contradictory? Here it isn't. The fraction is shown exactly, and the screen says that it stands in the way of whole numbers.
- Must a birthday's own numbers be distinct? For the search, yes, so it can't finish 11 11 19 90. Such a square can be finished by hand and saved.

## Rules that always hold
1. Every group I chose adds up to exactly the same total in a finished square, and on its card.
2. A cell fills itself exactly when my choices force it, and with the number that they force.
3. An entry is refused only if it's contradictory. Then nothing changes, and the entries that I'm shown really do conflict with it.
4. A square that the search finds keeps my numbers, and has distinct whole numbers.
5. I'm told that no square exists only when none does, and never because time ran out.
6. Saving a card never replaces a file that I already have.
