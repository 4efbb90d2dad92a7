// Words and numbers that several screens share.

// Rounds down, so that only a perfect score shows as 100.0%.
pub fn percent(part: Int, whole: Int) -> Text {
  require whole > 0

  tenths = i128(part) * 1000 / whole
  "{tenths / 10}.{tenths % 10}%"
}

expect percent(1, 3) == "33.3%" and percent(9999, 10_000) == "99.9%" and percent(7, 7) == "100.0%"

pub fn exceptions(count: Int) -> Text { count.with_noun("exception", "exceptions") }

pub fn chances(count: i128) -> Text {
  if count == 1 { "1 chance" } else { "{count} chances".with_commas() }
}
