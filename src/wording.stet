// Words and numbers that several screens share.
import ./marks { Count }

// A count as it's typed, such as 3/10.
pub fn count(entered: Count) -> Text { "{entered.uses}/{entered.chances}" }

// Rounds down, so that only a perfect score shows as 100.0%.
pub fn percent(part: Int, whole: Int) -> Text {
  require whole > 0

  tenths = i128(part) * 1000 / whole
  "{tenths / 10}.{tenths % 10}%"
}

expect percent(1, 3) == "33.3%" and percent(9999, 10_000) == "99.9%" and percent(7, 7) == "100.0%"

pub fn exceptions(number: Int) -> Text { number.with_noun("exception", "exceptions") }

// It takes an i128, since a spreadsheet's total may not fit in an Int.
pub fn chances(number: i128) -> Text {
  if number == 1 { "1 chance" } else { "{number} chances".with_commas() }
}
