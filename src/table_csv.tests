import ./helpers/studies { study_of }

test "accents, commas and quotes in names survive" {
  var study = study_of(["1"])
  study.rename_form(0, "été, là")
  study.rename_speaker(0, `"-Zoë"`)
  expect encode(Ladder.of(study))
    == "\u{feff}Speaker,Step,Exceptions,\"été, là\"\r\n\"\"\"-Zoë\"\"\",1,0,used\r\n"
}

test "a name only gets a ' where a formula could start" {
  sign = each("=", "+", "-", "@", "＝")
  expect as_text("{sign}1") == "'{sign}1"
  expect as_text("a;{sign}b") == "a;'{sign}b"
  expect as_text("th{sign}fronting, {sign}ing") == "th{sign}fronting, {sign}ing"
}

fn starts_formula(cell: Str) -> Bool { cell.trim().get(0) is some('=' | '+' | '-' | '@') }

test "no name runs as a formula, wherever a spreadsheet splits the cells" (choices: List<u8>) {
  alphabet = "=+-@;,\t\r\n\" 'a"
  name = choices.first_items(6).map(choice => "{Char(alphabet[choice % alphabet.size])}").join("")
  var study = study_of(["1"])
  study.rename_form(0, name + "1")
  study.rename_speaker(0, name + "2")
  text = encode(Ladder.of(study))
  rows = csv.rows(text, ',')
  expect not rows.any(row => row.any(cell => starts_formula(cell)))
  expect rows[0][3].replace("'", "") == name.replace("'", "") + "1"

  // One that splits at something else sees no quoted cells, except by accident.
  for piece in text.split_in(ascii_set(";\t\r\n")).list()[1..] {
    expect not starts_formula(piece.replace("\"\"", ""))
  }
}
