// These tests run the real main on a simulated machine.
import server/scenarios { becomes_true, run_command, start_command }

fn with_radio(scene: fn()) { scenarios.run(main, autostart: false, scene) }

// Makes one call, and returns all that it printed.
fn call(input: [u8]) -> Text {
  result = run_command("", input)
  expect result.exit_code == 0 and result.stderr == ""
  result.stdout
}

test "a story rescues a drop, and bye ends the call" with scenarios {
  with_radio(() => {
    output = call("My uncle made cheese toasties on a camping stove\nbye\nplum jam\n")
    expect output.contains("“camping stove”") and output.contains("pouch 78/240 ml")
    expect not output.contains("plum") and not output.has(0x1b)
  })
}

test "bytes that aren't text are never echoed" with scenarios {
  with_radio(() => {
    output = call(concat(["we had plum", [0xff, 0x1b], "[2Jjam on every one of those days"]))
    expect output.contains("pouch 78/240 ml")
    expect not output.has(0x1b) and not output.contains("\u{fffd}")
  })
}

test "at a terminal, she answers each line as it's typed" with scenarios {
  with_radio(() => {
    radio = start_command("", has_terminal: true)
    expect becomes_true(1s, () => radio.terminal_output().ends_with("You:  "))
    radio.type_text("asdfgh\n")
    expect becomes_true(1s, () => radio.terminal_output().contains("couldn't follow"))
    radio.type_text("bye\n")
    expect radio.wait_for_exit(1s) == 0
  })
}
