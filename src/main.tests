// These tests run the real main on a simulated machine.
import extra/tui
import server/scenarios { HostProcess, becomes_true, run_command, start_command, write_file }

const gearbox: Str = embed "../examples/gearbox.parts"
const arguments = "gearbox.parts"

fn with_gearbox(story: fn()) {
  scenarios.run(main, autostart: false, files: [("gearbox.parts", gearbox)], story)
}

fn screen(app: HostProcess) -> Text {
  var pane = tui.Pane.new(80, 24, 0)
  _ = pane.push(app.terminal_output().bytes)
  pane.frame(0).text()
}

// Types the keys, and waits for the screen to show the text.
fn press(app: HostProcess, keys: Str, expected: Str) {
  app.type_text(keys)
  expect becomes_true(5s, () => screen(app).contains(expected))
}

test "it shows the machine, and Ctrl-Q quits" with scenarios {
  with_gearbox(() => {
    app = start_command(arguments, has_terminal: true)
    press(app, "", "GX-200")
    app.type_text("\x11")
    expect app.wait_for_exit(5s) == 0
  })
}

test "a mistake in the parts file is reported with its line" with scenarios {
  with_gearbox(() => {
    write_file("gearbox.parts", "part: cover\nblocks: seal")
    outcome = run_command(arguments)
    expect outcome.exit_code == 1
    expect outcome.stderr == "takeapart: gearbox.parts, line 2: no part is called `seal`\n"
  })
}

test "it says so if there's no terminal" with scenarios {
  with_gearbox(() => {
    outcome = run_command(arguments)
    expect outcome.exit_code == 1 and outcome.stderr.contains("can't use the terminal")
  })
}
