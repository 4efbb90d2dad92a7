// These tests press i and e in the real main, on a simulated machine.
import tasks
import server/scenarios { HostProcess, main_host, read_file, write_file }
import ./helpers/keyboard { erase_line, escape }
import ./helpers/machine { saved, screen, start, start_with }
import ./helpers/session { unwrapped }
import ./helpers/studies { study_before_import, study_of, tallies_csv, tokens_csv }
import ./main
import ./marks { Count }
import ./study { Study }

// Types the keys, waits for any save, and returns the screen's text on one line.
fn press(app: HostProcess, keys: Str) -> Text {
  app.type_text(keys)
  _ = tasks.sleep(400ms)
  unwrapped(screen(app))
}

// Reading

// One line for each speaker, under a line of the forms.
fn counts_of(study: Study) -> List<Text> {
  [study.forms.join(" ")] + study.speakers.map(speaker => {
    cells = study.forms.map(form => {
      if study.count(speaker, form) is some(count) { "{count.uses}/{count.chances}" } else { "-" }
    })

    "{speaker} {cells.join(" ")}"
  })
}

test "i shows what a file has, Esc changes nothing, a adds it and u takes it back" with scenarios {
  scenarios.run(main.main, autostart: false, () => {
    write_file("tokens.csv", tokens_csv)
    app = start_with(study_before_import())
    before = press(app, "")
    shown = press(app, "itokens.csv\r")
    expect shown.contains("5 chances in 3 cells, of which 1 already has a count.")
    expect shown.contains("2 uncoded rows were skipped.")
    expect shown.contains("New speaker: S3 New form: “-ing” a adds")
    expect press(app, escape) == before and saved() == study_before_import()

    expect press(app, "itokens.csv\ra").contains("Added 5 chances to 3 cells.")
    expect counts_of(saved()) == ["a b -ing", "S1 10/10 0/6 -", "S2 2/2 1/1 -", "S3 - - 1/2"]
    expect press(app, "\t\t").cut_text("Its lead").1?.cut_text("─").0.count(" chance") == 7
    expect press(app, "{escape}u")
      == before.replace("enter count", "Undid the last change. U brings it back. enter count")
    expect saved() == study_before_import()
    expect read_file("tokens.csv") == tokens_csv
  })
}

test "r replaces the counts of the file's cells, and doing it again changes nothing"
    with scenarios {
  scenarios.run(main.main, autostart: false, () => {
    write_file("tokens.csv", tokens_csv)
    app = start_with(study_before_import())
    for report in ["Replaced the counts of 3 cells", "changed nothing"] {
      expect press(app, "itokens.csv\rr").contains(report)
      expect counts_of(saved()) == ["a b -ing", "S1 10/10 0/2 -", "S2 2/2 1/1 -", "S3 - - 1/2"]
    }

    _ = press(app, "u")
    expect saved() == study_before_import()
  })
}

test "tallies go into an empty study" with scenarios {
  scenarios.run(main.main, autostart: false, () => {
    write_file("été 2.csv", tallies_csv)
    expect press(start(), "i été 2.csv \raj").contains("S2, “été, là”: 0 of 0, too few chances")
    expect counts_of(saved()) == ["été, là", "S1 9/20", "S2 0/0"]
  })
}

test "a file that's refused leaves the prompt open with the reason, and the study as it was"
    with scenarios {
  scenarios.run(main.main, autostart: false, () => {
    (name, contents, reason): (Str, Text, Str) = each(
      ("t.csv", tokens_csv.replace("b,S2,,Yes", "b,S2,,maybe"), "line 8: “used” has to be"),
      (
        "t.csv",
        tokens_csv.replace("b,S2,,Yes", "b,,,1"),
        "line 8: the speaker or the form is blank.",
      ),
      ("t.csv", tokens_csv.replace("b,S2,,Yes", "b,S2,1"), "line 8: the row doesn't have one cell"),
      ("t.csv", tallies_csv.replace("6", "11"), "line 3: there can't be more uses than chances."),
      ("t.csv", "speaker,form,used\n", "no row that counts"),
      ("t.csv", "speaker,form,used,uses,chances\nS1,a,1,1,1\n", "both kinds"),
      ("missing.csv", tokens_csv, "Can't read the file: no such file or folder."),
      ("hackney-and-havering-tokens-as-recoded.csv", tokens_csv, "no such file or folder."),
      ("../tokens.csv", tokens_csv, "a .csv file in the working folder"),
      ("/tokens.csv", tokens_csv, "a .csv file in the working folder"),
      ("study.json", tokens_csv, "a .csv file in the working folder"),
    )
    write_file("t.csv", contents)
    write_file("/tokens.csv", tokens_csv)
    app = start_with(study_before_import())
    shown = press(app, "i{name}\r")
    expect shown.contains(reason) and shown.contains("Read counts from: {name}")
    expect saved() == study_before_import()

    write_file("t.csv", tokens_csv)
    expect press(app, "{erase_line}t.csv\r").contains("5 chances in 3 cells")
    expect press(app, "{escape}it{escape}").contains("q quit") and saved() == study_before_import()
  })
}

test "a file may take the study up to 10,000 speakers or 1,000 forms, and no further"
    with scenarios {
  set_time_limit(120s)
  scenarios.run(main.main, autostart: false, () => {
    (row, room, reason, full): (Str, Size, Str, Str) = each(
      ("N#,a,1\n", 9998, "10,000 speakers, and the study would have 10,001.", "10,000 speakers, 2"),
      ("S1,f#,1\n", 998, "1,000 forms, and the study would have 1,001.", "2 speakers, 1,000 forms"),
    )
    rows = List.filled_by(room, number => row.replace("#", "{number}")).join("")
    fitting = "speaker,form,used\nS2,b,1\nuncoded,uncoded,NA\n{rows}{row.replace("#", "0")}"
    write_file("fits.csv", fitting)
    write_file("over.csv", fitting + row.replace("#", "last"))
    app = start_with(study_before_import())
    shown = press(app, "iover.csv\r")
    expect shown.contains(reason) and shown.contains("Read counts from: over.csv")
    expect press(app, "{escape}u").contains("nothing to undo") and saved() == study_before_import()

    expect press(app, "ifits.csv\r").contains("{room.with_commas()} new")
    expect press(app, each("a", "r")).contains(full)
    expect saved().speakers.size + saved().forms.size == 4 + room
    _ = press(app, "n\rfmore\r")  // What's typed isn't limited.
    expect saved().speakers.size + saved().forms.size == 6 + room
  })
}

test "a is refused whole if a sum is too large to keep, and r still works" with scenarios {
  scenarios.run(main.main, autostart: false, () => {
    write_file("t.csv", "speaker,form,uses,chances\nS9,a,1,5\nS1,a,0,9223372036854775807\n")
    app = start_with(study_before_import())
    expect press(app, "it.csv\r").contains("9,223,372,036,854,775,812 chances in 2 cells")
    expect press(app, "a").contains("too large to keep (S1, “a”)")
      and saved() == study_before_import()
    _ = press(app, "r")
    expect counts_of(saved()) == ["a b", "S1 0/9223372036854775807 0/4", "S2 2/2 -", "S9 1/5 -"]
  })
}

test "I get what I was shown, and the rest of the study stays as I arranged it" with scenarios {
  scenarios.run(main.main, autostart: false, () => {
    write_file("tokens.csv", tokens_csv)
    var study = study_before_import()
    study.order_speakers([1, 0])
    study.order_forms([1, 0])
    study.cutoffs.min_chances = 2
    app = start_with(study)
    _ = press(app, "itokens.csv\r")
    write_file("tokens.csv", each("", "speaker,form,used\nS7,z,1"))
    _ = press(app, "u>sdyDy3/4\r\tea")  // Only a, r and Esc do anything here.
    expect counts_of(saved()) == ["b a -ing", "S2 1/1 2/2 -", "S1 0/6 10/10 -", "S3 - - 1/2"]
    expect saved().cutoffs == study.cutoffs
  })
}

const follow_up_csv = "speaker,form,uses,chances\nS1,a,0,5\nS2,b,3,7\n"

test "U does nothing while a file is on show, and still brings its change back after Esc"
    with scenarios {
  scenarios.run(main.main, autostart: false, () => {
    write_file("t.csv", follow_up_csv)
    app = start_with(study_of(["1"]))
    shown = press(app, "it.csv\rauit.csv\r")
    expect shown.contains("12 chances in 2 cells")
    expect press(app, "U") == shown and saved() == study_of(["1"])
    expect press(app, "{escape}U").contains("Brought the change back.")
    expect counts_of(saved()) == ["a b", "S1 10/15 -", "S2 - 3/7"]
  })
}

test "a name in capitals is refused, and none of it is left for the next prompt" with scenarios {
  scenarios.run(main.main, autostart: false, () => {
    write_file("T.CSV", follow_up_csv)
    app = start_with(study_of(["1"]))
    expect press(app, "iT.CSV\r").contains("Type the name of a .csv file in the working folder.")
    _ = press(app, "{escape}n\r")
    expect saved().speakers == ["S1", "S2"]
  })
}

test "a file that breaks both limits is refused for its speakers" with scenarios {
  set_time_limit(120s)
  scenarios.run(main.main, autostart: false, () => {
    rows = List.filled_by(10_000, number => "N{number},f{number % 1000},1\n")
    write_file("t.csv", "speaker,form,used\n{rows.join("")}")
    app = start_with(study_of(["1"]))
    expect press(app, "it.csv\r")
      .contains("Refused: the limit is 10,000 speakers, and the study would have 10,001.")
    expect press(app, "{escape}u").contains("nothing to undo") and saved() == study_of(["1"])
  })
}

test "i and e only work on the Table page" with scenarios {
  scenarios.run(main.main, autostart: false, () => {
    app = start_with(study_before_import())
    expect not press(app, each("\t", "\t\t", "?") + "ei").contains("Read counts from")
    expect read_file("table-1.csv") is none
  })
}

// Writing

test "e writes the table to the first free name, whether marks or counts are shown" with scenarios {
  scenarios.run(main.main, autostart: false, () => {
    var study = study_of(["1x0", "011", "1??", "???"])
    study.rename_form(2, "-ing")
    study.set_count("S3", "b", Count { uses: 0, chances: 4 })
    write_file("table-1.csv", "a colleague's table")
    app = start_with(study)
    expect press(app, "e").contains("Wrote table-2.csv.")
    expect press(app, "ve").contains("Wrote table-3.csv.")
    expected = "\u{feff}Speaker,Step,Exceptions,a,b,'-ing\r\n"
      + "S1,2,0,used,variable,absent\r\n"
      + "S2,3,1,[absent],used,used\r\n"
      + "S3,1~,0,used,unknown,\r\n"
      + "S4,?,0,,,\r\n"
    expect read_file("table-2.csv") == expected and read_file("table-3.csv") == expected
    expect read_file("table-1.csv") == "a colleague's table"
  })
}

test "e says why it couldn't write, and leaves no part of a table" with scenarios {
  scenarios.run(main.main, autostart: false, () => {
    app = start_with(study_of(["1x0"]))
    main_host().edit_disk(disk => disk.free_bytes = 10)
    expect press(app, "e").contains("Can't write ./table-1.csv: the disk is full")
    expect read_file("table-1.csv") is none
  })
}

test "two copies that write at the same time each get a file of their own" with scenarios {
  scenarios.run(main.main, autostart: false, () => {
    copies = [start_with(study_of(["1"])), start_with(study_of(["0"]))]
    for app in copies { app.type_text("e") }
    for (app, mark) in [(copies[0], "used"), (copies[1], "absent")] {
      name = press(app, "").cut_text("Wrote ").1?.cut_text(". ").0 else panic("it says the name")
      expect read_file(name) is some(text) and text.ends_with("{mark}\r\n")
    }
  })
}
