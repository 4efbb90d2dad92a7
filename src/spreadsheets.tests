// These tests press i and e in the real main, on a simulated machine.
import tasks
import server/scenarios { HostProcess, main_host, read_file, write_file }
import ./helpers { screen, start, study_of }
import ./main
import ./marks { Count }
import ./study { Study }
import ./study_file

fn start_with(study: Study) -> HostProcess {
  write_file("study.json", study_file.encode(study))
  start()
}

// Types the keys, waits for any save, and returns the screen's text on one line.
fn press(app: HostProcess, keys: Str) -> Text {
  app.type_text(keys)
  _ = tasks.sleep(400ms)
  screen(app).words().list().join(" ")
}

// Writing

test "e writes the table to the first free name, whether marks or counts are shown" with scenarios {
  scenarios.run(main.main, autostart: false, () => {
    var study = study_of(["1x0", "011", "1??", "???"])
    study.rename_form(2, "-ing")
    study.set_count("S3", "b", Count { uses: 0, chances: 4 })
    write_file("table-1.csv", "a colleague's table")
    app = start_with(study)
    expect press(app, "e").contains("Wrote table-2.csv.")
    expect press(app, "ve").contains("Wrote table-3.csv.")
    expected = "\u{feff}Speaker,Step,Exceptions,a,b,'-ing\r\n"
      + "S1,2,0,used,variable,absent\r\n"
      + "S2,3,1,[absent],used,used\r\n"
      + "S3,1~,0,used,unknown,\r\n"
      + "S4,?,0,,,\r\n"
    expect read_file("table-2.csv") == expected and read_file("table-3.csv") == expected
    expect read_file("table-1.csv") == "a colleague's table"
  })
}

test "e says why it couldn't write, and leaves no part of a table" with scenarios {
  scenarios.run(main.main, autostart: false, () => {
    app = start_with(study_of(["1x0"]))
    main_host().edit_disk(disk => disk.free_bytes = 10)
    expect press(app, "e").contains("Can't write ./table-1.csv: the disk is full")
    expect read_file("table-1.csv") is none
  })
}

test "two copies that write at the same time each get a file of their own" with scenarios {
  scenarios.run(main.main, autostart: false, () => {
    copies = [start_with(study_of(["1"])), start_with(study_of(["0"]))]
    for app in copies { app.type_text("e") }
    for (app, mark) in [(copies[0], "used"), (copies[1], "absent")] {
      name = press(app, "").cut_text("Wrote ").1?.cut_text(". ").0 else panic("it says the name")
      expect read_file(name) is some(text) and text.ends_with("{mark}\r\n")
    }
  })
}
