// Reads what the user has typed at the cursor.
import ./date

pub type Mistake = too_long | stray_mark | date

// Returns none if there's no number yet. It may end in a comma or a period, as in "22, 12, 18".
pub fn number(typed: Str) -> Int? {
  text = typed.trim_suffix(",").trim_suffix(".")
  if text == "" or text == "-" { return none }
  if date.parse(text) is not none { fail Mistake.date }
  text.parse_int() catch e {
    fail if e is :malformed { Mistake.stray_mark } else { Mistake.too_long }
  }
}

pub fn mistake(typed: Str) -> Mistake? {
  _ = number(typed) catch made { return made }
  none
}

expect ["", "-", "22", "-007", "22,", "22."].map(typed => number(typed))
  == [none, none, 22, -7, 22, 22]

expect number("2,2") fails :stray_mark
expect number("22.12.1887.") fails :date
expect number("9223372036854775808") fails :too_long
