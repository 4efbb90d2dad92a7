// Reads what the researcher types at a prompt.
import unicode
import ./marks { Count }
import ./study { Name }

pub table Mistake | message: Str {
  blank_name      | "Type a name."
  not_a_count     | "Type the uses and then the chances, as in 3/10."
  too_many_uses   | "There can't be more uses than chances."
}

pub fn name(text: Str) -> Name { Name.of(unicode.trim(text)) else fail Mistake.blank_name }

pub fn count(text: Str) -> Count {
  (before, after) = text.trim().cut(if text.has('/') { '/' } else { ' ' })
  uses = whole_number(before) else fail Mistake.not_a_count
  chances = whole_number(after else "") else fail Mistake.not_a_count
  if uses > chances { fail Mistake.too_many_uses }
  Count { uses, chances }
}

fn whole_number(text: Str) -> Int? { Int.of(try text.trim().to_u64()) }

test "a count is two whole numbers, with a slash or a space between them" {
  expect count(each("3/10", "3 10", " 3 / 10 ", "3   10")) == Count { uses: 3, chances: 10 }
  expect count("0/0") == Count { uses: 0, chances: 0 }
  expect count(
    each("", "3", "3/", "/3", "-1/3", "1.5/3", "1/2/3", "1 2 3", "1 2/3")
  ) fails :not_a_count
  expect count("1/9223372036854775808") fails :not_a_count
  expect count("11/10") fails :too_many_uses
}

test "a name loses the spaces around it" {
  expect name("  be like ") == "be like"
  expect name(each("", " ", "\u{a0}")) fails :blank_name
}
