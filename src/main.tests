// These tests run the real main on a simulated machine, where waiting takes no time.
import extra/tui
import server/scenarios {
  HostProcess, becomes_true, main_host, power_loss, read_file, run_command, start_command,
  write_file,
}

const census = "pAnn\rsCensus\r30 Mar 1851\r\r\raged forty\r"

fn screen(app: HostProcess) -> Text {
  var pane = tui.Pane.new(80, 24, 0)
  _ = pane.push(app.terminal_output().bytes)
  pane.frame(0).text()
}

// Types the keys, and waits for the screen to show the text.
fn press(app: HostProcess, keys: Str, expected: Str) {
  app.type_text(keys)
  expect becomes_true(5s, () => screen(app).contains(expected))
}

fn open() -> HostProcess {
  app = start_command("family", has_terminal: true)
  press(app, "", "Person")
  app
}

fn saved() -> Text { read_file("family/grid.json") else "" }

test "work is saved however the program is ended, and is there next time" with scenarios {
  scenarios.run(main, autostart: false, () => {
    app = open()
    (key, exit_code) = each(("q", 0), ("\x03", 130))
    app.type_text(census + "x" + key)
    expect app.wait_for_exit(5s) == exit_code
    press(open(), "", "set aside")
    expect saved().contains("aged forty")
  })
}

test "work is saved as it's done, so a signal or a kill loses nothing" with scenarios {
  scenarios.run(main, autostart: false, () => {
    app = open()
    press(app, census, "aged forty")
    expect becomes_true(1s, () => saved().contains("aged forty"))
    app.signal(each(:kill, :term))
    _ = app.wait_for_exit(5s)
    press(open(), "", "aged forty")
  })
}

test "of two windows that open a grid at once, only one gets it" with scenarios {
  scenarios.run(main, autostart: false, () => {
    apps = [
      start_command("family", has_terminal: true),
      start_command("family", has_terminal: true),
    ]
    expect becomes_true(5s, () => apps.count(app => screen(app).contains("Person")) == 1)
    for at, app in apps {
      if screen(app).contains("Person") {
        expect apps[1 - at].wait_for_exit(5s) == 1
        press(app, census, "aged forty")
      }
    }
  })
}

test "a save that fails is shown, and is tried again" with scenarios {
  scenarios.run(main, autostart: false, () => {
    app = open()
    main_host().edit_disk(disk => disk.free_bytes = 0)
    press(app, census, "NOT SAVED")
    main_host().edit_disk(disk => disk.free_bytes = 1 << 30)
    expect becomes_true(5s, () => not screen(app).contains("NOT SAVED"))
    expect saved().contains("aged forty")
  })
}

test "work that still can't be saved at the end is printed" with scenarios {
  scenarios.run(main, autostart: false, () => {
    app = open()
    main_host().edit_disk(disk => disk.free_bytes = 0)
    app.type_text(census + "q")
    expect app.wait_for_exit(5s) == 1
    expect app.terminal_output().contains(`"says": "aged forty"`)
  })
}

test "a file that isn't a grid is left alone" with scenarios {
  scenarios.run(main, autostart: false, () => {
    write_file("family/grid.json", "shopping list")
    result = run_command("family")
    expect result.exit_code == 1 and result.stderr.contains("can't read grid.json")
    expect saved() == "shopping list"
  })
}

test "it says so if there's no terminal" with scenarios {
  scenarios.run(main, autostart: false, () => {
    result = run_command("family")
    expect result.exit_code == 1 and result.stderr.contains("can't use the terminal")
  })
}

test "e exports the reasoning, and --export prints the same" with scenarios {
  scenarios.run(main, autostart: false, () => {
    expect run_command("family --export").exit_code == 1
    app = open()
    press(app, census + "e", "The reasoning is in family/reasoning.txt")
    app.type_text("q")
    expect app.wait_for_exit(5s) == 0

    printed = run_command("family --export")
    expect printed.exit_code == 0 and printed.stdout.contains("Born: 31 Mar 1810 to 30 Mar 1811")
    expect read_file("family/reasoning.txt") == printed.stdout
  })
}

test "an export that fails says so" with scenarios {
  scenarios.run(main, autostart: false, () => {
    app = open()
    main_host().edit_disk(disk => disk.free_bytes = 0)
    press(app, "e", "Not exported")
  })
}

test "a failing disk or a power cut leaves the whole grid, from before a change or after it"
    with scenarios {
  scenarios.run(main, autostart: false, () => {
    first = open()
    first.type_text(census + "q")
    expect first.wait_for_exit(5s) == 0
    before = saved()
    after = before.replace(`"is_set_aside": false`, `"is_set_aside": true`)
    expect after != before

    var exit_code: Int? = none
    simulate(() => {
      app = start_command("family", has_terminal: true)
      app.type_text("lxq")
      exit_code = app.wait_for_exit(60s)
    })

    power_loss()
    expect saved() == after or (exit_code != 0 and saved() == before)
  })
}
