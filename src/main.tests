// Tests starting the program. Saving, exporting and the keyboard have their own files.
import server/scenarios { becomes_true, run_command, start_command, write_file }
import ./grid { Grid }
import ./grid_file
import ./window_helpers { census, example, open, open_example, press, saved, screen }

test "the first grid in README.md gives the ranges that it shows" with scenarios {
  scenarios.run(main, autostart: false, () => {
    app = open()
    press(app, census, "Born: 31 Mar 1810 to 30 Mar 1811")
    expect screen(app).contains("Died: 30 Mar 1851 to 30 Mar 1921")
  })
}

test "of two windows that open a grid at once, only one gets it" with scenarios {
  scenarios.run(main, autostart: false, () => {
    apps = [
      start_command("family", has_terminal: true),
      start_command("family", has_terminal: true),
    ]
    expect becomes_true(5s, () => apps.count(app => screen(app).contains("Person")) == 1)
    for at, app in apps {
      if screen(app).contains("Person") {
        expect apps[1 - at].wait_for_exit(5s) == 1
        press(app, census, "aged forty")
      }
    }
  })
}

test "a file that isn't a grid is left alone" with scenarios {
  scenarios.run(main, autostart: false, () => {
    write_file("family/grid.json", "shopping list")
    result = run_command("family")
    expect result.exit_code == 1 and result.stderr.contains("can't read grid.json")
    expect saved() == "shopping list"
  })
}

test "it says so if there's no terminal" with scenarios {
  scenarios.run(main, autostart: false, () => {
    result = run_command("family")
    expect result.exit_code == 1 and result.stderr.contains("can't use the terminal")
  })
}

test "the example opens, and keeps a marriage and the assumptions for registers" with scenarios {
  scenarios.run(main, autostart: false, () => {
    first = open_example()
    expect screen(first).contains("5 contradictions")
    expect grid_file.decode(example).assumptions == Grid.new().assumptions
    first.type_text("MAnn\ra\r\r\r\r\r\r\x156\r\x152\r\x1516\r\x153\rq")
    expect first.wait_for_exit(5s) == 0

    exported = run_command("family --export").stdout
    for kept in [
      "6 months after the birth",
      "2 months after the death",
      "16 years old",
      "3 months before the parents'",
    ] {
      expect exported.contains(kept)
    }

    second = open()
    press(second, "", "Married Ann Hartley")
    press(second, "Dy", "Ann Hartley · mother")
    expect not screen(second).contains("Married")
    press(second, "uj", "Married Thomas Hartley")
  })
}
