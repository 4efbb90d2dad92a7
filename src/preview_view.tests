// The preview of a spreadsheet. spreadsheets.tests takes whole files through i.
import system { FakeDisk }
import ./app { App }
import ./helpers/keyboard { down_arrow, up_arrow }
import ./helpers/session { render }
import ./study { Study }

test "every new name can be read in full, however long it is and however small the screen"
    with Fs, Disk, FileInfo, FileControl = FakeDisk.new() {
  long_name = List.filled_by(200, word => "w{word}.").join(" ")
  rows = List.filled_by(200, row => "S{row}.,f{row % 25}.,1\n")
  Fs.files["t.csv"] = concat(["speaker,form,used\n", rows.join(""), "S0.,{long_name},1"])
  var app = App.new(Study.new())
  var session = ui.Session.new(each((80, 24), (40, 10)))
  var seen = Set<Text>()
  (down, up) = each(("j", "k"), (down_arrow, up_arrow))
  session.send_keys("it.csv\r", uses_alt: false)
  top = render(edit session, edit app).text()
  for _ in 0..270 {
    seen.extend(
      render(edit session, edit app)
        .text()
        .replace("“", " ")
        .replace("”", " ")
        .replace("┃", " ")
        .words()
        .map(word => "{word}")
    )
    session.send_keys(down, uses_alt: false)
  }

  for index in 0..200 {
    expect seen.has("S{index}.") and seen.has("f{index % 25}.") and seen.has("w{index}.")
  }

  session.send_keys(up.repeat(270), uses_alt: false)
  expect render(edit session, edit app).text() == top
}
