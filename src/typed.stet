// Reads what the researcher types at a prompt.
import unicode
import ./marks { Count, Cutoffs }
import ./study { Name }

pub table Mistake | message: Str {
  blank_name      | "Type a name."
  not_a_count     | "Type the uses and then the chances, as in 3/10."
  too_many_uses   | "There can't be more uses than chances."
  sum_too_large   | "That would make the count too large to keep."
  not_cutoffs     | "Type three whole numbers, as in 5 10 90."
  no_chances      | "A mark needs at least 1 chance."
  bad_percentages | "The percentages can't pass 100, and absent has to be below used."
}

pub fn name(text: Str) -> Name { Name.of(unicode.trim(text)) else fail Mistake.blank_name }

pub fn count(text: Str) -> Count {
  (before, after) = text.trim().cut(if text.has('/') { '/' } else { ' ' })
  uses = whole_number(before) else fail Mistake.not_a_count
  chances = whole_number(after else "") else fail Mistake.not_a_count
  if uses > chances { fail Mistake.too_many_uses }
  Count { uses, chances }
}

// Reads the fewest chances, the highest percentage that's absent and the lowest that's used.
pub fn cutoffs(text: Str) -> Cutoffs {
  [some(min_chances), some(absent_percent), some(used_percent)] =
    text.words().map(whole_number) else fail Mistake.not_cutoffs
  if min_chances < 1 { fail Mistake.no_chances }
  if not (absent_percent < used_percent <= 100) { fail Mistake.bad_percentages }
  Cutoffs { min_chances, absent_percent, used_percent }
}

pub fn whole_number(text: Str) -> Int? { Int.of(try text.trim().to_u64()) }

test "a count is two whole numbers, with a slash or a space between them" {
  expect count(each("3/10", "3 10", " 3 / 10 ", "3   10")) == Count { uses: 3, chances: 10 }
  expect count("0/0") == Count { uses: 0, chances: 0 }
  expect count(
    each("", "3", "3/", "/3", "-1/3", "1.5/3", "1/2/3", "1 2 3", "1 2/3")
  ) fails :not_a_count
  expect count("1/9223372036854775808") fails :not_a_count
  expect count("11/10") fails :too_many_uses
}

test "a name loses the spaces around it" {
  expect name("  be like ") == "be like"
  expect name(each("", " ", "\u{a0}")) fails :blank_name
}

test "cutoffs are three numbers that leave no rate both absent and used" {
  expect cutoffs("1 0 100") == Cutoffs { min_chances: 1, absent_percent: 0, used_percent: 100 }
  expect cutoffs(each("", "5 10", "5 10 90 1", "5 -1 90", "5 ten 90")) fails :not_cutoffs
  expect cutoffs("0 10 90") fails :no_chances
  expect cutoffs(each("5 50 50", "5 90 10", "5 10 101")) fails :bad_percentages
}
