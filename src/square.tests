import ./samples { sample }

fn is_accepted(typed: Str) -> Bool {
  puzzle = sample(3, typed)
  (Square.of(puzzle) else panic("it isn't finished")).has_allowed_numbers(puzzle)
}

test is_accepted {
  "A1=2 B1=7 C1=6"           => true
  "A1=1 B1=6 C1=5"           => true   // It has a 0.
  "A1=0 B1=5 C1=4"           => false  // It has a -1.
  "A1=4 B1=5 C1=6"           => false  // It has three 5s.
  "A1=20 B1=26 C1=24"        => false  // It has thirds.
  "A1=5 B1=5 C1=8"           => false  // It has two 7s as well.
  "A1=5 B1=5 C1=8 B3=7"      => false
  "A1=5 B1=5 C1=8 C3=7"      => false
  "A1=5 B1=5 C1=8 B3=7 C3=7" => true
}
