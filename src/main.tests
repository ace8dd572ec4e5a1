// These tests run the real main on a simulated machine.
import extra/tui
import server/scenarios {
  HostProcess, becomes_true, main_host, read_file, run_command, start_command, wait, write_file,
}
import ./samples { circlip_order, gasket_order, oil_order, seal_order, washer_order }

const gearbox: Str = embed "../examples/gearbox.parts"
const seal_change: Str = embed "../examples/seal-change.txt"
const arguments = "gearbox.parts repair.txt repair.md"

const quit = "\x11"
const save = "\x13"

fn with_gearbox(story: fn()) {
  scenarios.run(main, autostart: false, files: [("gearbox.parts", gearbox)], story)
}

fn screen(app: HostProcess) -> Text {
  var pane = tui.Pane.new(80, 24, 0)
  _ = pane.push(app.terminal_output().bytes)
  pane.frame(0).text()
}

// Types the keys, and waits for the screen to show the text.
fn press(app: HostProcess, keys: Str, expected: Str) {
  app.type_text(keys)
  expect becomes_true(5s, () => screen(app).contains(expected))
}

fn start_editor() -> HostProcess {
  app = start_command(arguments, has_terminal: true)
  press(app, "", "GX-200")
  app
}

test "what's typed is saved, however the editor ends" with scenarios {
  with_gearbox(() => {
    app = start_editor()
    press(app, "Remove the drain plug.", "1 drain plug")
    match each("quit", "interrupt", "hang up", "kill") {
      "quit" => app.type_text(quit)
      "interrupt" => app.type_text("\x03")
      "hang up" => app.signal(:hup)
      else => {
        wait(2s)
        app.signal(:kill)
      }
    }

    expect app.wait_for_exit(10s) is not none
    expect read_file("repair.txt") == "Remove the drain plug."
  })
}

test "a file keeps its line endings, and isn't created with nothing in it" with scenarios {
  with_gearbox(() => {
    idle = start_editor()
    idle.type_text(quit)
    expect idle.wait_for_exit(5s) == 0 and read_file("repair.txt") is none

    write_file("repair.txt", "Wait.\r\n")
    app = start_editor()
    app.type_text("Stop.\r{quit}")
    expect app.wait_for_exit(5s) == 0 and read_file("repair.txt") == "Stop.\r\nWait.\r\n"
  })
}

test "a byte order mark is accepted in either file, and dropped on saving" with scenarios {
  with_gearbox(() => {
    write_file("gearbox.parts", "\u{feff}{gearbox}")
    write_file("repair.txt", "\u{feff}Remove the drain plug.")
    app = start_editor()
    press(app, "", "1 drain plug: machine → bench.")
    app.type_text("\x1b[1;5F {quit}")
    expect app.wait_for_exit(5s) == 0 and read_file("repair.txt") == "Remove the drain plug. "
  })
}

test "someone else's changes are only overwritten on request" with scenarios {
  with_gearbox(() => {
    app = start_editor()
    write_file("repair.txt", "Theirs.")
    press(app, "Mine.", "NOT SAVED")
    press(app, save, "Overwrite it")
    expect read_file("repair.txt") == "Theirs."
    app.type_text("\t\r")
    expect becomes_true(5s, () => read_file("repair.txt") == "Mine.")
  })
}

test "Ctrl-S notices that the file has changed, even with nothing typed since" with scenarios {
  with_gearbox(() => {
    app = start_editor()
    app.type_text("Mine.")
    expect becomes_true(5s, () => read_file("repair.txt") == "Mine.")
    write_file("repair.txt", "Theirs.")
    press(app, save, "Overwrite it")
    expect read_file("repair.txt") == "Theirs."
  })
}

test "of two editors that save at once, one wins and the other prints its text" with scenarios {
  with_gearbox(() => {
    (first, second) = (start_editor(), start_editor())
    simulate(only: [], () => {
      first.type_text("First.\x03")
      second.type_text("Second.\x03")
      _ = (first.wait_for_exit(1m), second.wait_for_exit(1m))
    })

    (loser, lost, kept) = if first.exit_code() == 1 {
      (first, "First.", "Second.")
    } else {
      (second, "Second.", "First.")
    }

    expect loser.exit_code() == 1 and read_file("repair.txt") == kept
    expect loser.terminal_output().contains(lost)
      and loser.terminal_output().contains("printed above")
  })
}

test "a full disk is reported, and the text is saved once there's room" with scenarios {
  with_gearbox(() => {
    app = start_editor()
    main_host().edit_disk(disk => disk.free_bytes = 0)
    press(app, "Wait.", "NOT SAVED")
    press(app, quit, "Quit and print my text")
    main_host().edit_disk(disk => disk.free_bytes = 1 << 20)
    expect becomes_true(5s, () => read_file("repair.txt") == "Wait.")
  })
}

test "whatever fails, the file has the old text or the new" with scenarios {
  with_gearbox(() => {
    write_file("repair.txt", "Old.")
    app = start_editor()
    code = simulate(() => {
      app.type_text("New. \x03")
      app.wait_for_exit(1m)
    })

    expect read_file("repair.txt") == "New. Old."
      or (code != 130 and read_file("repair.txt") == "Old.")
  })
}

test "a repair is written, drafted and finished" with scenarios {
  with_gearbox(() => {
    app = start_editor()
    press(app, "Remove the drain plug. Discard the sealing washer.\x04\x10", "New parts to order")
    press(app, "\r", "Wrote")
    expect read_file("repair.md") == """
      # GX-200 reduction gearbox

      ## New parts to order

      - 1 sealing washer, part number GX-1003

      ## Procedure

      1. Remove the drain plug. Discard the sealing washer.

      ## Reassembly

      2. Fit a new sealing washer.
      3. Refit the drain plug (30 Nm).

      """
  })
}

test "the instructions never replace the parts file or the procedure" with scenarios {
  with_gearbox(() => {
    write_file("repair.txt", "Wait.")
    output = each("gearbox.parts", "./repair.txt")
    app = start_command("gearbox.parts repair.txt {output}", has_terminal: true)
    press(app, "", "GX-200")
    press(app, "\x10\r", "Not written")
    expect read_file("gearbox.parts") == gearbox and read_file("repair.txt") == "Wait."
  })
}

test "a procedure that isn't text is left alone" with scenarios {
  with_gearbox(() => {
    write_file("repair.txt", [u8(0xff)])
    outcome = run_command(arguments)
    expect outcome.exit_code == 1 and outcome.stderr.contains("UTF-8")
  })
}

test "a mistake in the parts file is reported with its line" with scenarios {
  with_gearbox(() => {
    write_file("gearbox.parts", "part: cover\nblocks: seal")
    outcome = run_command(arguments)
    expect outcome.exit_code == 1
    expect outcome.stderr == "takeapart: gearbox.parts, line 2: no part is called `seal`\n"
  })
}

test "it says so if there's no terminal" with scenarios {
  with_gearbox(() => {
    outcome = run_command(arguments)
    expect outcome.exit_code == 1 and outcome.stderr.contains("can't use the terminal")
  })
}

test "the instructions aren't written to a procedure that doesn't exist yet" with scenarios {
  with_gearbox(() => {
    output = each("repair.txt", "./repair.txt")
    app = start_command("gearbox.parts repair.txt {output}", has_terminal: true)
    press(app, "", "GX-200")
    press(app, "\x10\r", "Not written: that would replace one of your own files.")
    expect read_file("repair.txt") is none
  })
}

test "the example in README.md is drafted, refilled and finished" with scenarios {
  with_gearbox(() => {
    write_file("gearbox.parts", samples.oiled_file)
    write_file("repair.txt", seal_change)
    app = start_editor()
    press(app, "\x1b[1;5FRemove the cover.", "No cover is fitted.")

    // Ctrl-U, Ctrl-D and Ctrl-P.
    press(app, "\x15\x04\x10", oil_order)
    press(app, "\r", "Wrote")
    orders = [washer_order, gasket_order, seal_order, circlip_order, oil_order].join("\n")
    expect read_file("repair.md")?.contains("order\n\n{orders}\n\n") == true
    expect read_file("repair.md")?.ends_with("(ISO VG 220).\n19. Refit the filler plug (15 Nm).\n")
      == true
  })
}

test "a mistake in a fluid stops the program with its line" with scenarios {
  with_gearbox(() => {
    write_file("gearbox.parts", "part: plug\nfluid: oil\namount: 1 L\ndrain: tap")
    outcome = run_command(arguments)
    expect outcome.exit_code == 1
    expect outcome.stderr == "takeapart: gearbox.parts, line 4: no part is called `tap`\n"
  })
}

test "a spoiled washer is drafted and ordered" with scenarios {
  with_gearbox(() => {
    write_file(
      "gearbox.parts",
      samples.oiled_file.replace("GX-1003", "GX-1003\n  spoiled by: drain plug"),
    )

    app = start_editor()
    press(app, "Remove the drain plug.\x04", "Remove the sealing washer.")
    press(app, "\x10", "- 1 sealing washer, part number GX-1003")
  })
}

test "a mistake in what spoils a part stops the program with its line" with scenarios {
  with_gearbox(() => {
    (name, other, number) =
      each(("gasket", "lid", 25), ("gasket", "gasket", 25), ("key", "cover", 43))
    write_file(
      "gearbox.parts",
      samples.oiled_file.replace("part: {name}\n", "part: {name}\n  spoiled by: {other}\n"),
    )

    outcome = run_command(arguments)
    expect outcome.exit_code == 1
    expect outcome.stderr.starts_with("takeapart: gearbox.parts, line {number}: ")
  })
}
