// These tests run the real main on a simulated machine, where it can be killed or run twice.
import random
import tasks
import unix { SignalKind }
import server/scenarios { main_host, read_file, write_file }
import ./helpers/keyboard { ctrl_c, ctrl_z, delete_key, erase_line, escape }
import ./helpers/machine { printed, saved, saved_forms, screen, start, start_with }
import ./helpers/session { unwrapped }
import ./helpers/studies { partly_asked_study, study_of, tokens_csv }
import ./main
import ./marks { Count }
import ./study { Study }
import ./study_json

test "a change is saved within a second, and outlasts a kill" with scenarios {
  scenarios.run(main.main, autostart: false, () => {
    first = start()
    first.type_text("finnit\rn\r7/10\r")
    _ = tasks.sleep(1s)
    first.signal(:kill)
    expect screen(start()).contains("7 of 10")
  })
}

test "a change is saved before Ctrl-Z suspends the program" with scenarios {
  scenarios.run(main.main, autostart: false, () => {
    app = start()
    app.type_text("finnit\r")
    _ = tasks.sleep(100ms)
    app.type_text(ctrl_z)
    _ = tasks.sleep(100ms)
    expect saved_forms() == "innit"
  })
}

test "whichever key follows a change, in a prompt or on any page, the change is soon saved"
    with scenarios {
  set_time_limit(120s)
  scenarios.run(main.main, autostart: false, () => {
    app = start()
    control_key = Char(u8(each(0..32)))
    app.type_text("finnit\r{each("", "t", "\t", "\t\t")}{control_key}")
    _ = tasks.sleep(330ms)
    expect saved_forms() == "innit"
  })
}

test "each kind of change is saved within a third of a second, and so is its undoing"
    with scenarios {
  scenarios.run(main.main, autostart: false, () => {
    before = study_of(["01", "0x", "11"])
    app = start_with(before)
    app.type_text(
      each(
        "3/9\r",
        delete_key,
        "n\r",
        "fc\r",
        "N0\r",
        "F0\r",
        "dy",
        "Dy",
        "t{erase_line}1 0 50\r",
        ">",
        "s",
        "r",
      )
    )
    _ = tasks.sleep(330ms)
    expect saved() != before
    app.type_text("u")
    _ = tasks.sleep(330ms)
    expect saved() == before
  })
}

test "a stray u says what it did, and U brings back each change to the file" with scenarios {
  scenarios.run(main.main, autostart: false, () => {
    var before = study_of(["01", "11"])
    before.set_count("S1", "a", Count { uses: 0, chances: 19 })
    app = start_with(before)
    undid = "Undid the last change. U brings it back."
    steps: List<(Str, Str, Count)> = [
      ("3/7\rh4/8\r?u", undid, Count { uses: 3, chances: 7 }),
      ("u", undid, Count { uses: 0, chances: 19 }),
      ("U", "Brought the change back.", Count { uses: 3, chances: 7 }),
      ("U", "Brought the change back.", Count { uses: 4, chances: 8 }),
      ("U", "There's nothing to bring back.", Count { uses: 4, chances: 8 }),
      ("{escape}u5/9\rU", "There's nothing to bring back.", Count { uses: 5, chances: 9 }),
      ("u", undid, Count { uses: 3, chances: 7 }),
    ]
    for (keys, notice, count) in steps {
      app.type_text(keys)
      _ = tasks.sleep(330ms)
      expect screen(app).contains(notice) and saved().count("S1", "a") == count
    }
  })
}

test "the file gets the sum of a question's answer and the count before it" with scenarios {
  scenarios.run(main.main, autostart: false, () => {
    app = start_with(partly_asked_study())
    app.type_text("\t\t\r0/1\r")
    _ = tasks.sleep(1s)
    expect saved().count("S3", "b") == Count { uses: 0, chances: 5 }
  })
}

test "the warning stays while the disk is full, and goes once a retry has saved" with scenarios {
  scenarios.run(main.main, autostart: false, () => {
    app = start()
    main_host().edit_disk(disk => disk.free_bytes = 0)
    app.type_text("finnit\r")
    _ = tasks.sleep(1s)
    app.type_text("fbe like\r\t")
    _ = tasks.sleep(5s)
    expect screen(app).contains("Not saved") and saved_forms() == ""

    main_host().edit_disk(disk => disk.free_bytes = 1_000_000)
    _ = tasks.sleep(1s)
    expect not screen(app).contains("Not saved") and saved_forms() == "innit be like"
  })
}

test "the warning shows while questions are answered in half of a screen" with scenarios {
  scenarios.run(main.main, autostart: false, () => {
    app = start_with(study_of(["1?0", "?10", "10?"]))
    main_host().edit_disk(disk => disk.free_bytes = 0)
    app.resize(80, 11)
    app.type_text("\t\t\r3/9\r")
    _ = tasks.sleep(1s)
    expect screen(app, 80, 11).contains("Not saved")
  })
}

// Keys that lead to each page and each kind of prompt, and what has to be on the screen then.
const bottom_lines: [(Str, Str)] = [
  ("", "q quit"),
  ("\t", "q quit"),
  ("\t\t", "q quit"),
  ("?", "q quit"),
  ("\t\t\r120/345", "uses/chances: 120/345"),
  ("9/1\r", "more uses than chances."),
  ("t{erase_line}12 15 85", "Fewest chances, absent up to %, used from %: 12 15 85"),
  ("nHackney F 1984", "code: Hackney F 1984"),
  ("itokens.csv\r", "r replaces those of the same cells, Esc changes nothing"),
  ("itokens.txt\r", "Read counts from: tokens.txt"),
  ("D", "Remove “man as a first-person pronoun” and its counts? y removes, Esc keeps"),
]

test "a small screen takes its room from the page, and not from the warning or the prompt"
    with scenarios {
  set_time_limit(120s)
  scenarios.run(main.main, autostart: false, () => {
    var study = study_of(["0?0", "?10", "10?"])
    study.rename_form(0, "man as a first-person pronoun")
    write_file("tokens.csv", tokens_csv)
    app = start_with(study)
    main_host().edit_disk(disk => disk.free_bytes = 0)
    (columns, rows) = (each(40, 56, 80), each(10, 12, 24))
    (keys, wanted) = each(bottom_lines)
    app.resize(columns, rows)
    app.type_text("3/9\rh{keys}")
    _ = tasks.sleep(400ms)
    shown = unwrapped(screen(app, columns, rows))
    expect shown.contains(wanted)
    expect shown.contains("Not saved") and shown.ends_with("if the disk allows.")
  })
}

test "a file that's edited by hand meanwhile is left alone, however often the save is tried"
    with scenarios {
  scenarios.run(main.main, autostart: false, () => {
    app = start()
    app.type_text("finnit\r")
    _ = tasks.sleep(1s)
    write_file("study.json", "a colleague's notes")
    app.type_text("fbe like\r")
    _ = tasks.sleep(5s)
    expect screen(app).contains("Not saved")
    app.type_text("q")
    expect app.wait_for_exit(5s) == 1 and read_file("study.json") == "a colleague's notes"
    expect printed(app).forms == ["innit", "be like"]
  })
}

test "of two copies on one file, the second to save is told, and overwrites nothing"
    with scenarios {
  scenarios.run(main.main, autostart: false, () => {
    copies = [("first", start()), ("second", start())]
    for (form, app) in copies { app.type_text("f{form}\r") }
    _ = tasks.sleep(1s)
    winner = saved_forms()
    expect winner is "first" | "second"
    for (form, app) in copies {
      expect screen(app).contains("Not saved") == (form != winner)
      app.type_text("q")
      expect app.wait_for_exit(5s) == if form == winner { 0 } else { 1 }
      expect app.stdout().contains("\"{form}\"") == (form != winner)
    }

    expect saved_forms() == winner
  })
}

// The studies in the folder that the program was started in, apart from study.json.
fn copies() -> List<Study> {
  var studies = List<Study>()
  main_host().edit_disk(
    disk => for name, bytes in disk.files {
      if not name.ends_with("study.json") and name.ends_with(".json") {
        studies.push(study_json.decode(bytes) catch _ { panic("{name} isn't a study") })
      }
    }
  )

  studies
}

test "work that can't be saved outlasts the closing of the terminal" with scenarios {
  scenarios.run(main.main, autostart: false, () => {
    app = start()
    write_file("study.json", "a colleague's notes")
    app.type_text("finnit\rn\r7/10\r")
    _ = tasks.sleep(1s)
    app.signal(:hup)
    _ = app.wait_for_exit(5s)
    expect copies().map(study => study.count("S1", "innit")?.uses) == [7]
  })
}

test "while the disk has room, each run's work ends up in a file, and no file is overwritten"
    with scenarios {
  scenarios.run(main.main, autostart: false, () => {
    is_removed = each(false, true)
    ending = each("q", ctrl_c, "term", "hup")
    for form in ["first", "second"] {
      app = start_with(study_of([]))
      if is_removed {
        main_host().edit_disk(disk => disk.files.retain((name, _) => name != "study.json"))
      } else {
        write_file("study.json", "a colleague's notes")
      }

      app.type_text("f{form}\r")
      _ = tasks.sleep(each(10ms, 1s))
      if SignalKind.from_name(ending) is some(signal) {
        app.signal(signal)
      } else {
        app.type_text(ending)
      }

      expect app.wait_for_exit(5s) is some(code) and code != 0
      expect read_file("study.json") == if is_removed { none } else { "a colleague's notes" }
    }

    expect copies().map(study => study.forms.join(" ")).sorted() == ["first", "second"]
  })
}

// A kill stands for anything that keeps the program from reaching its end.
test "whatever others do, my work is in the file or in one copy, even if the program never ends"
    with scenarios {
  set_time_limit(120s)
  scenarios.run(main.main, autostart: false, () => {
    var rng = random.new(each(0..30))
    earlier = study_json.encode(study_of(["1"]))
    write_file("unsaved-1.json", earlier)
    var last_saved = study_json.encode(study_of([])), forms = List<Text>()
    write_file("study.json", last_saved)
    app = start()
    for step in 0..6 {
      is_taken = rng.chance(0.6)
      write_file("study.json", if is_taken { "a colleague's notes" } else { last_saved })
      if rng.chance(0.2) {
        main_host().edit_disk(disk => disk.files.retain((name, _) => name != "unsaved-2.json"))
      }

      forms.push("form{step}")
      app.type_text("fform{step}\r")
      _ = tasks.sleep(330ms)
      expect read_file("unsaved-1.json") == earlier
      if is_taken {
        expect read_file("study.json") == "a colleague's notes"
        expect copies().map(study => study.forms.join(" ")).sorted() == ["a", forms.join(" ")]
      } else {
        expect saved_forms() == forms.join(" ") and copies().size == 1
        last_saved = read_file("study.json") else ""
      }
    }

    before = copies()
    app.signal(each(:kill, :term))
    _ = app.wait_for_exit(5s)
    expect copies() == before
  })
}

test "another run's copy is left alone, even if it had just the same work" with scenarios {
  scenarios.run(main.main, autostart: false, () => {
    runs = [start(), start()]
    write_file("study.json", "a colleague's notes")
    runs[0].type_text("finnit\r")
    _ = tasks.sleep(each(0ms, 1s))
    runs[1].type_text("finnit\rq")
    expect runs[1].wait_for_exit(5s) == 1
    runs[0].type_text("fbe like\rq")
    expect runs[0].wait_for_exit(5s) == 1
    expect copies().map(study => study.forms.join(" ")).sorted() == ["innit", "innit be like"]
  })
}

test "a copy that someone has edited is neither replaced nor removed" with scenarios {
  scenarios.run(main.main, autostart: false, () => {
    app = start_with(study_of([]))
    write_file("study.json", "a colleague's notes")
    app.type_text("finnit\r")
    _ = tasks.sleep(1s)
    write_file("unsaved-1.json", "my notes")
    _ = tasks.sleep(each(0ms, 1s))
    write_file("study.json", study_json.encode(study_of([])))
    app.type_text("q")
    expect app.wait_for_exit(5s) == 0 and saved_forms() == "innit"
    expect read_file("unsaved-1.json") == "my notes" and read_file("unsaved-2.json") is none
  })
}

test "a study that has the copy's own name isn't removed as a copy" with scenarios {
  scenarios.run(main.main, autostart: false, () => {
    write_file("unsaved-1.json", study_json.encode(study_of([])))
    app = scenarios.start_command("unsaved-1.json", has_terminal: true)
    _ = tasks.sleep(1s)
    main_host().edit_disk(disk => disk.files.retain((name, _) => name != "unsaved-1.json"))
    app.type_text("finnit\r")
    _ = tasks.sleep(1s)
    app.type_text("q")
    expect app.wait_for_exit(5s) == 0
    expect copies().map(study => study.forms.join(" ")) == ["innit"]
  })
}
