import ./patterns { Pattern }
import ./puzzle { Entry }
import ./samples { ramanujan_birthday, sample }

test "a number that's negative, a fraction or forced to repeat is an obstacle" {
  expect find(sample(3, "B2=5 A1=11")) == :negative(8)
  expect find(sample(3, "Total=16")) == :fraction([4])
  expect find(sample(3, "A1=2 B1=8 C1=5")) is some(:twins(_, _))
}

test "equal cells are an obstacle unless each of them was typed" {
  expect find(sample(4, "A1=11 B1=11")) is none
  expect find(sample(3, "A1=5 B1=5 C1=8 {each("", "B3=7", "C3=7")}")) == :twins(7, 8)
  expect find(sample(3, "A1=5 B1=5 C1=8 B3=7 C3=7")) is none

  // Every cell is 5, and all but one of them are typed.
  fives = List.filled_by(9, spot => Entry { spot, value: 5 })
  all = Puzzle(sample(3).board, sample(3).patterns, fives)
  forced: Spot = each(0..9)
  expect find(all) is none
  expect find(all.without_entry(forced)) == :twins(0, max(forced, 1))
}

test "cells can be tied together before any is known" {
  expect find(sample(3, "", ["Broken diagonals"])) == :twins(0, 1)
  expect find(sample(4, ramanujan_birthday, ["Broken diagonals"])) is some(:fraction(_))
}

test "zero, and a total that equals a cell, are no obstacle" {
  expect find(sample(3, "A1=1 B1=8 C1=3")) is none
  expect find(sample(4, "A1=34 Total=34").with_patterns([])) is none
  expect find(sample(each(3..=8))) is none
}

test "a total can be too small for so many numbers" {
  expect find(sample(8, "Total=251")) == :small_total and find(sample(8, "Total=252")) is none
  expect find(sample(4, "A1=34 Total=34")) == :small_total
  expect find(sample(4, "A1=1 B1=1 C1=20 D1=0")) == :small_total
  expect find(sample(6, "A1=90 Total=114")) == :small_total
  expect find(sample(8, "", ["Every 2×2 block"])) == :small_total
}

test "the total itself can be forced to be a fraction" {
  shapes = Pattern { name: "Shapes", groups: [[0], [1], [2], [0, 1, 2, 3]], is_chosen: true }
  puzzle = sample(3).with_patterns([shapes]).with_entries([Entry { spot: 3, value: -1 }])
  expect find(puzzle) == :fraction([9])
}
