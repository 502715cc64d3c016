// Reads a date, such as 22/12/1887 or 2005-03-09. It isn't checked against the calendar.
import ./board { Board }
import ./puzzle { Entry }

const separators = ascii_set("/-. ")

// A run of digits. Four of them make two numbers, so 2005 is 20 and 5.
type Part { century: Int?, number: Int }

// The parts are in the order that they were written.
pub type Date { parts: List<Part> }

pub fn parse(text: Str) -> Date? {
  runs = text.trim_chars(" ").split_in(separators)
  [first, middle, last] = runs else return none
  if middle.size > 2 or (first.size > 2 and last.size > 2) { return none }
  Date { parts: [try parse_part(first), try parse_part(middle), try parse_part(last)] }
}

fn parse_part(run: Str) -> Part? {
  number = try run.parse_digits(10)
  match run.size {
    1 | 2 => Part { century: none, number }
    4 => Part { century: number / 100, number: number % 100 }
    else => none
  }
}

// Returns the date's numbers along the top row, without the century if there's no room for it.
pub fn Date.entries(self, board: Board) -> List<Entry> {
  var numbers = List<Int>()
  for part in @parts {
    if part.century is some(century) and board.side > @parts.size { numbers.push(century) }
    numbers.push(part.number)
  }

  List.filled_by(numbers.size, column => Entry {
    spot: board.cell(0, column),
    value: numbers[column],
  })
}
