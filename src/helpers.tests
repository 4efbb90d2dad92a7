// Lets a test write marks as text: 1 is used, x is variable, 0 is absent and ? is unknown.
import ./marks { Mark }

pub fn row_of(text: Str) -> List<Mark> {
  text.char_list().map(symbol => match symbol {
    '1' => Mark.used
    'x' => Mark.variable
    '0' => Mark.absent
    '?' => Mark.unknown
    else => panic("that isn't a mark")
  })
}
