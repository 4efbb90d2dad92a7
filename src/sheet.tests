import random
import ./helpers/studies { tallies_csv, tokens_csv }

fn cells_of(text: Str) -> List<Text> {
  parse(text).cells.map((cell, count) => "{cell.0}|{cell.1}|{count.uses}/{count.chances}")
}

test "tokens are summed by cell, and uncoded ones are skipped" {
  expect cells_of(tokens_csv) == ["S1|b|0/2", "S3|-ing|1/2", "S2|b|1/1"]
  expect parse(tokens_csv).skipped_rows == 2
}

test "tallies are summed by cell, and a blank row isn't an uncoded one" {
  expect cells_of(tallies_csv) == ["S1|été, là|9/20", "S2|été, là|0/0"]
  expect parse(tallies_csv).skipped_rows == 0
}

test "names are compared exactly, apart from the spaces around them" {
  expect cells_of("speaker,form,used\ns1,a,1\nS1,a,1\n\u{a0}S1 , \" a\" ,0\nNA,a  b,0")
    == ["s1|a|1/1", "S1|a|1/2", "NA|a  b|0/1"]
}

test "an uncoded row needs no names" {
  sheet = parse("speaker,form,used,note\n,,,heading\n\"S\n1\",,na,\nS1,a,1,")
  expect sheet.cells.size == 1 and sheet.skipped_rows == 2
}

test "semicolons are only used if commas don't give the needed headings" {
  expect cells_of("\"speaker\";\"form\";\"used\"\nS1;a,b;1") == ["S1|a,b|1/1"]
  expect cells_of("a,b,c,d,e;speaker;form;used\n;S1;a;1") == ["S1|a|1/1"]
  expect cells_of("speaker,form,used,;speaker;form;used\nS1,a,1,;S2;b;0") == ["S1|a|1/1"]
}

test "other columns are ignored, even if they're repeated or are half of a tally" {
  expect cells_of("n,n,speaker,form,used,uses,uses\n,,S1,a,1,x,y") == ["S1|a|1/1"]
}

test "a file is refused for its headings, or if nothing in it counts" {
  (text, refusal): (Str, Refusal) = each(
    ("", Refusal.no_counted_rows),
    ("speaker,form,used\n", Refusal.no_counted_rows),
    ("speaker,form,used\nS1,a,NA\n,,", Refusal.no_counted_rows),
    ("speaker,form,used,uses,chances\nS1,a,1,1,1", Refusal.both_kinds),
    ("speaker;form;used;uses;chances\nS1;a;1;1;1", Refusal.both_kinds),
    ("S1,a,1", Refusal.missing_heading("speaker")),
    ("speaker;from;used\nS1;a;1", Refusal.missing_heading("form")),
    ("speaker,form\nS1,a", Refusal.missing_heading("used")),
    ("speaker;form;uses\nS1;a;1", Refusal.missing_heading("chances")),
    ("speaker,form,used, Used\nS1,a,1,1", Refusal.repeated_heading("used")),
    ("speaker,\"form,used\nS1,a,1", Refusal.bad_row(1, :broken_quoting)),
    ("speaker,form,used\rS1,a,1\r", Refusal.bad_row(1, :bad_line_ending)),
  )
  expect refusal_of(text) == refusal
  expect refusal_of(concat(["speaker,form,used\nS1,", [0xe9], ",1"])) == :not_utf8
}

fn refusal_of(bytes: [u8]) -> Refusal? {
  _ = parse(bytes) catch refusal { return refusal }
  none
}

test "a bad token refuses the file, at the line where the first bad row starts" {
  (row, problem) = each(
    ("b,S2,,maybe", Problem.bad_token),
    ("b,S2,\"two\nlines\",2", Problem.bad_token),
    ("b,,,1", Problem.blank_name),
    ("\u{a0},S2,,0", Problem.blank_name),
    ("b,\"S\n2\",,1", Problem.line_break),
    ("\"b\r\n\",S2,,1", Problem.line_break),
    ("b,S2,1", Problem.wrong_cell_count),
    ("b,S2,,NA,", Problem.wrong_cell_count),
    ("b,S2,\"open,1", Problem.broken_quoting),
    ("b,S2,5\" long,1", Problem.broken_quoting),
    ("b,S2,\"a\" \"b\",1", Problem.broken_quoting),
    ("b,S2,\"two\nlines\"x,1", Problem.broken_quoting),
  )
  text = tokens_csv.replace("b,S2,,Yes", row) + each("", "worse\n", "\"broken\"too")
  expect refusal_of(text) == :bad_row(8, problem)
  expect refusal_of("\n" + text.replace("unclear", "\"un\nclear\"")) == :bad_row(10, problem)
}

test "each tally has to be a valid count by itself, and each sum small enough to keep" {
  (count, problem) = each(
    ("11;10", Problem.too_many_uses),
    ("-1;10", Problem.not_a_count),
    ("1,5;10", Problem.not_a_count),
    ("NA;10", Problem.not_a_count),
    (";", Problem.not_a_count),
    ("0;9223372036854775808", Problem.too_large),
    ("0;9223372036854775798", Problem.too_large),
  )
  expect refusal_of(tallies_csv.replace("6;10", count)) == :bad_row(3, problem)
}

// Writes a cell in any of the ways that mean the same.
fn written(edit rng: random.Rng, cell: Str) -> Text {
  needs_quotes = cell.find_in(ascii_set(",;\"\n")) is not none
  space = " ".repeat(rng.below(2))
  if not needs_quotes and rng.chance(0.7) { return "{space}{cell}{space}" }
  "{space}\"{" ".repeat(rng.below(2))}{cell.replace("\"", "\"\"")}\"{space}"
}

const names: [Str] = ["a", "A", "a b", "é, à", "x;y", "\"q\"", "NA", "1"]
const notes: [Str] = ["", "yes", "two\nlines", "a,1\n\nb;\"0\""]

const codes: [(Str, Int?)] = [
  ("1", 1),
  ("yes", 1),
  ("YES", 1),
  ("0", 0),
  ("No", 0),
  ("", none),
  ("NA", none),
  ("na", none),
]

test "however a file is written, each cell gets just what its coded rows gave" (seed: u32) {
  var rng = random.new(seed), order = [0, 1, 2, 3, 4]
  rng.shuffle(edit order)
  (separator, ending) = ([",", ";"][rng.below(2)], ["\n", "\r\n"][rng.below(2)])
  has_tallies = rng.chance(0.5)
  var rows: List<List<Text>> = [["Speaker", "FORM", "note"]]
  rows[0].append(if has_tallies { ["uses", "Chances"] } else { ["used", ""] })

  var counted = List<(Text, Text, Int, Int)>(), uncoded = 0
  for _ in 0..rng.below(40) {
    if rng.chance(0.1) { rows.push(List.filled(5, "")) }
    (speaker, form) = (names[rng.below(names.size)], names[rng.below(names.size)])
    note = notes[rng.below(notes.size)]
    if has_tallies {
      chances = rng.below(12)
      uses = rng.below(chances + 1)
      rows.push([speaker, form, note, "{uses}", "{chances}"])
      counted.push((speaker, form, uses, chances))
    } else {
      (code, uses) = codes[rng.below(codes.size)]
      rows.push([speaker, form, note, code, "1"])
      if uses is some(used) { counted.push((speaker, form, used, 1)) } else { uncoded += 1 }
    }
  }

  lines = rows.map(row => order.map(column => written(edit rng, row[column])).join(separator))
  text = "\u{feff}".repeat(rng.below(2)) + lines.join(ending) + ending.repeat(rng.below(3))
  if counted.is_empty() {
    expect refusal_of(text) == :no_counted_rows
    return
  }

  var expected = List<Text>()
  for (speaker, form, _, _) in counted {
    own = counted.filter(row => row.0 == speaker and row.1 == form)
    expected.push_unique("{speaker}|{form}|{own.sum(row => row.2)}/{own.sum(row => row.3)}")
  }

  expect cells_of(text) == expected and parse(text).skipped_rows == uncoded
}

test "no bytes after the headings cause a panic" (bytes: List<u8>) {
  _ = refusal_of(concat([each("", "speaker,form,used\n", "speaker;form;uses;chances\n"), bytes]))
}
