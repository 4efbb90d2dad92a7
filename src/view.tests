// What holds on every page. Each page's own tests are beside its view.
import ./helpers/keyboard {
  delete_key, down_arrow, erase_line, escape, left_arrow, right_arrow, up_arrow,
}
import ./helpers/session { app_of, do_one_step, press, render }
import ./study { Study }

test "a screen of any size can be drawn" (columns: u8, rows: u8) {
  var app = app_of(["1x0?", "0101"]), session = ui.Session.new((Int(columns), Int(rows)))
  _ = render(edit session, edit app)
}

const letters_and_arrows: [(Str, Str)] = [
  ("h", left_arrow),
  ("j", down_arrow),
  ("k", up_arrow),
  ("l", right_arrow),
]

// The screen is too low for the whole of any page, and the moves run into both ends of each.
test "h, j, k and l do just what the arrows do, on every page" {
  var by_letter = app_of(List.filled(each(0, 1, 9), "1?0"[..]))
  by_letter.open(each(Page.all))
  var by_arrow = copy by_letter
  var letter_session = ui.Session.new((80, 14)), arrow_session = ui.Session.new((80, 14))
  for move in "kjljjk{"j".repeat(20)}lllh{"k".repeat(20)}hhj".chars {
    (letter, arrow) =
      letters_and_arrows.first_where(keys => keys.0 == "{move}") else panic("it's one")
    letter_session.send_keys(letter, uses_alt: false)
    arrow_session.send_keys(arrow, uses_alt: false)
    expect render(edit letter_session, edit by_letter).runs()
      == render(edit arrow_session, edit by_arrow).runs()
  }
}

// Whole commands, so that a short list of them gets past the prompts.
const commands: [Str] = [
  "j",
  "k",
  "h",
  "l",
  down_arrow,
  "\r",
  escape,
  "\t",
  "?",
  "v",
  "r",
  "s",
  "<",
  ">",
  "u",
  "U",
  "n\r",
  "fz\r",
  "N2\r",
  "F2\r",
  "dy",
  "Dy",
  "0/9\r",
  "4/9\r",
  "9/9\r",
  "0/1\r",
  delete_key,
  "t{erase_line}1 0 50\r",
  "o",
]

test "no keys break the screen or take the cursor off the table" (
  choices: List<u8>,
  columns: u8,
  rows: u8,
) {
  var app = app_of(["1x0?", "0101", "??10"])
  var session = ui.Session.new((Int(columns) % 100, Int(rows) % 40))
  for choice in choices.first_items(30) {
    session.send_keys(commands[Int(choice) % commands.size], uses_alt: false)
    do_one_step(edit app)
    _ = render(edit session, edit app)
    expect (app.speaker() is none) == app.ladder.study.speakers.is_empty()
    expect (app.form() is none) == app.ladder.study.forms.is_empty()
  }
}

test "every key works on every page, however few speakers and forms there are" {
  var app = App.new(Study.new())
  for form in ["a", "b", "c"].first_items(each(0..=3)) { _ = press(edit app, "f{form}\r") }
  _ = press(edit app, "n\r".repeat(each(0..=2)) + "\t".repeat(each(0..Page.all.size)))
  expect press(edit app, each(commands)).contains("Who Says It")
}
