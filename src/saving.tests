import server/scenarios {
  HostProcess, becomes_true, main_host, power_loss, read_file, start_command, wait, write_file,
}
import ./main
import ./window_helpers { census, example, open, open_example, press, saved, screen, screen_after }

fn other(number: Int) -> Text? { read_file("family/grid.other-{number}.json") }

fn add_person(app: HostProcess, name: Str) {
  app.type_text("p{name}\r")
  expect becomes_true(5s, () => saved().contains(name))
}

fn remove_grid() {
  main_host().edit_disk(disk => disk.files.retain((name, _) => not name.ends_with("grid.json")))
  expect read_file("family/grid.json") is none
}

type Closing = q | ctrl_c | sigterm | sigint | sighup | sigquit

// Returns the exit code.
fn close(app: HostProcess, way: Closing) -> Int {
  match way {
    :q => app.type_text("q")
    :ctrl_c => app.type_text("\x03")
    :sigterm => app.signal(:term)
    :sigint => app.signal(:int)
    :sighup => app.signal(:hup)
    :sigquit => app.signal(:quit)
  }

  app.wait_for_exit(5s) else panic("it's still running")
}

// ## After each change

test "work is saved as it's done, so a signal or a kill loses nothing" with scenarios {
  scenarios.run(main.main, autostart: false, () => {
    app = open()
    press(app, census, "aged forty")
    expect becomes_true(1s, () => saved().contains("aged forty"))
    app.signal(each(:kill, :term))
    _ = app.wait_for_exit(5s)
    press(open(), "", "aged forty")
  })
}

test "a save that fails is shown, and is tried again" with scenarios {
  scenarios.run(main.main, autostart: false, () => {
    app = open()
    main_host().edit_disk(disk => disk.free_bytes = 0)
    press(app, census, "NOT SAVED")
    main_host().edit_disk(disk => disk.free_bytes = 1 << 30)
    expect becomes_true(5s, () => not screen(app).contains("NOT SAVED"))
    expect saved().contains("aged forty")
  })
}

test "a failing disk or a power cut leaves the whole grid, from before a change or after it"
    with scenarios {
  scenarios.run(main.main, autostart: false, () => {
    first = open()
    first.type_text(census + "q")
    expect first.wait_for_exit(5s) == 0
    before = saved()
    after = before.replace(`"is_set_aside": false`, `"is_set_aside": true`)
    expect after != before

    var exit_code: Int? = none
    simulate(() => {
      app = start_command("family", has_terminal: true)
      app.type_text("lxq")
      exit_code = app.wait_for_exit(60s)
    })

    power_loss()
    expect saved() == after or (exit_code != 0 and saved() == before)
  })
}

// ## When something else has changed grid.json

test "a grid.json that was replaced is kept under a new name, which is shown" with scenarios {
  scenarios.run(main.main, autostart: false, () => {
    app = open_example()
    with_jane = saved().replace(`"people": [`, `"people": [{"id": 99, "name": "Jane"},`)
    write_file("family/grid.json", with_jane)
    press(app, "pZed\r", "grid.other-1.json")
    expect other(1) == with_jane and saved().contains("Zed") and not saved().contains("Jane")
    add_person(app, "Yan")
    expect other(2) is none

    write_file("family/grid.json", "broken")
    press(app, "pXia\r", "grid.other-2.json")
    expect other(2) == "broken" and other(1) == with_jane and saved().contains("Xia")

    // Typing on clears neither name.
    press(app, "jkcqpWyn\r", "Wyn")
    expect screen(app).contains("grid.other-1.json") and screen(app).contains("grid.other-2.json")
  })
}

test "the latest three kept files have a warning, and all are named on quitting" with scenarios {
  scenarios.run(main.main, autostart: false, () => {
    app = open_example()
    for number in 1..=4 {
      write_file("family/grid.json", "theirs {number}")
      add_person(app, "Child {number}")
    }

    warnings = screen_after(app, "").lines().filter(line => line.contains("KEPT AS")).join("\n")
    expect warnings
      == [2, 3, 4]
        .map(number => " KEPT AS grid.other-{number}.json: something else had changed grid.json.")
        .join("\n")

    expect close(app, :q) == 0
    printed = app.terminal_output()
    expect printed.words().filter(word => word.starts_with("family/")).join(" ")
      == [1, 2, 3, 4].map(number => "family/grid.other-{number}.json").join(" ")
    for number in 1..=4 { expect other(number) == "theirs {number}" }
  })
}

test "a grid.json that has the same bytes, or is missing, is just written" with scenarios {
  scenarios.run(main.main, autostart: false, () => {
    app = open_example()
    write_file("family/grid.json", example)
    add_person(app, "Zed")
    remove_grid()
    add_person(app, "Yan")
    app.type_text("q")
    expect app.wait_for_exit(5s) == 0 and saved().contains("Zed") and other(1) is none
    expect not app.terminal_output().contains(each("grid.other", "NOT SAVED"))
  })
}

test "a file that appears in a new grid's folder is kept, and named on quitting" with scenarios {
  scenarios.run(main.main, autostart: false, () => {
    app = open()
    contents = each("", "theirs")
    write_file("family/grid.json", contents)
    write_file("family/grid.other-1.json", "first")
    write_file("family/grid.other-3.json", "third")
    (key, exit_code) = each(("q", 0), ("\x03", 130))
    app.type_text("pZed\r" + key)
    expect app.wait_for_exit(5s) == exit_code
    expect app.terminal_output().contains("kept as family/grid.other-2.json")
    expect other(1) == "first" and other(2) == contents and other(3) == "third"
    expect saved().contains("Zed")
  })
}

test "a grid.json that can't be kept is left alone, and the save fails" with scenarios {
  scenarios.run(main.main, autostart: false, () => {
    app = open()
    theirs = "theirs".repeat(20_000)
    write_file("family/grid.json", theirs)
    main_host().edit_disk(disk => disk.free_bytes = 50_000)
    press(app, "pZed\r", "NOT SAVED")
    app.type_text("q")
    expect app.wait_for_exit(5s) == 1 and app.terminal_output().contains(`"name": "Zed"`)
    expect saved() == theirs and other(1) is none
  })
}

test "a file that's kept is named, and kept only once, even if the save then fails" with scenarios {
  scenarios.run(main.main, autostart: false, () => {
    app = open_example()
    write_file("family/grid.json", "theirs")
    main_host().edit_disk(disk => disk.free_bytes = 100)
    press(app, "pZed\r", "NOT SAVED")
    expect screen(app).contains("grid.other-1.json") and saved() == "theirs"
    main_host().edit_disk(disk => disk.free_bytes = 1 << 30)
    expect becomes_true(5s, () => saved().contains("Zed"))
    expect other(1) == "theirs" and other(2) is none
  })
}

// What the user or a sync can do next. A backup may bring back any earlier file.
type Move = change | remove | replace(u8) | change_a_letter | restore(u8)

test "whatever a sync does between changes, just the files that would be lost are kept" (
  moves: List<Move>,
) with scenarios {
  set_time_limit(120s)
  scenarios.run(main.main, autostart: false, () => {
    app = open_example()
    var mine = saved(), earlier: List<Text> = [saved()], kept = List<Text>()
    for at, move in moves.first_items(8) + [Move.change] {
      match move {
        :remove => remove_grid()
        :replace(size) => write_file("family/grid.json", "x".repeat(size % 3))
        :change_a_letter => write_file("family/grid.json", mine.replace("Mary", "Mara"))
        :restore(choice) => write_file("family/grid.json", earlier[choice % earlier.size])
        :change => {
          if read_file("family/grid.json") is some(found) and found != mine { kept.push(found) }
          add_person(app, "Child {at}")
          mine = saved()
          earlier.push(mine)
        }
      }

      for index in 0..=kept.size { expect other(index + 1) == kept.get(index) }
    }
  })
}

test "a failing disk or a power cut never loses a grid.json that was replaced" with scenarios {
  scenarios.run(main.main, autostart: false, () => {
    app = open_example()
    write_file("family/grid.json", "theirs")
    var exit_code: Int? = none
    simulate(() => {
      app.type_text("pZed\rq")
      exit_code = app.wait_for_exit(60s)
    })

    power_loss()
    expect (other(1) == "theirs" and saved().contains("Zed"))
      or (exit_code != 0 and saved() == "theirs")
  })
}

// ## On closing

test "work is saved however the program is ended, and is there next time" with scenarios {
  scenarios.run(main.main, autostart: false, () => {
    app = open()
    (key, exit_code) = each(("q", 0), ("\x03", 130))
    app.type_text(census + "x" + key)
    expect app.wait_for_exit(5s) == exit_code
    press(open(), "", "set aside")
    expect saved().contains("aged forty")
  })
}

test "work that still can't be saved at the end is printed" with scenarios {
  scenarios.run(main.main, autostart: false, () => {
    app = open()
    main_host().edit_disk(disk => disk.free_bytes = 0)
    app.type_text(census + "q")
    expect app.wait_for_exit(5s) == 1
    expect app.terminal_output().contains(`"says": "aged forty"`)
  })
}

test "closing saves my work again if a sync has put the older grid.json back" with scenarios {
  scenarios.run(main.main, autostart: false, () => {
    app = open_example()
    add_person(app, "Zed")
    wait(1s)
    write_file("family/grid.json", example)
    (way, exit_code) = each((Closing.q, 0), (:ctrl_c, 130))
    expect close(app, way) == exit_code
    expect saved().contains("Zed") and other(1) == example.utf8() and other(2) is none
    expect app.terminal_output().contains("kept as family/grid.other-1.json")
  })
}

test "however it closes, whatever was found, my changes are saved and no file is lost"
    with scenarios {
  set_time_limit(120s)
  scenarios.run(main.main, autostart: false, () => {
    app = open_example()
    (keys, has_changed) = each(("jP\r", false), ("pZed\r", true), ("pZed\ru", true))
    _ = screen_after(app, keys)
    mine = saved()
    found = each(none, some(mine), some(""), some(mine.replace("Mary", "Mara")))
    if found is some(text) { write_file("family/grid.json", text) } else { remove_grid() }
    _ = close(app, each(Closing.all))

    kept = if has_changed and found != mine { found } else { none }
    expect read_file("family/grid.json") == if has_changed { some(mine) } else { found }
    expect other(1) == kept and other(2) is none
    expect app.terminal_output().contains("kept as family/grid.other-1.json") == (kept is not none)
  })
}

test "work that was overwritten, and can't be saved again on closing, is printed" with scenarios {
  scenarios.run(main.main, autostart: false, () => {
    app = open_example()
    _ = screen_after(app, "pZed\r")
    write_file("family/grid.json", "theirs")
    if each(true, false) {
      main_host().edit_disk(disk => disk.free_bytes = 0)
    } else {
      main_host().edit_disk(disk => disk.denied = ["family/grid.json"])
    }

    expect close(app, each(Closing.all)) != 0
    expect app.terminal_output().contains(`"name": "Zed"`) and saved() == "theirs"
  })
}

test "a failing disk on closing loses neither version without saying so" with scenarios {
  scenarios.run(main.main, autostart: false, () => {
    app = open_example()
    _ = screen_after(app, "pZed\r")
    write_file("family/grid.json", "theirs")
    var exit_code: Int? = none
    simulate(() => {
      app.type_text("q")
      exit_code = app.wait_for_exit(60s)
    })

    if exit_code == 1 { expect app.terminal_output().contains(`"name": "Zed"`) }
    power_loss()
    expect (other(1) == "theirs" and saved().contains("Zed"))
      or (exit_code != 0 and saved() == "theirs")
  })
}
