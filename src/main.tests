// These tests run the real main on a simulated machine.
import server/scenarios {
  becomes_true, count_files_containing, power_loss, read_file, run_command, set_disk_fault,
  start_command, write_file,
}

const logbook_path = "state/soup/logbook.json"

fn with_radio(scene: fn()) {
  scenarios.run(main, autostart: false, settings: ["XDG_STATE_HOME=state"], scene)
}

// Makes one call, and returns all that it printed.
fn call(input: [u8]) -> Text {
  result = run_command("", input)
  expect result.exit_code == 0 and result.stderr == ""
  result.stdout
}

test "a story rescues a drop, and bye ends the call" with scenarios {
  with_radio(() => {
    output = call("My uncle made cheese toasties on a camping stove\nbye\nplum jam\n")
    expect output.contains("“camping stove”") and output.contains("pouch 78/240 ml")
    expect not output.contains("plum") and not output.has(0x1b)
  })
}

test "bytes that aren't text are never echoed" with scenarios {
  with_radio(() => {
    output = call(concat(["we had plum", [0xff, 0x1b], "[2Jjam on every one of those days"]))
    expect output.contains("pouch 78/240 ml")
    expect not output.has(0x1b) and not output.contains("\u{fffd}")
  })
}

test "at a terminal, she answers each line as it's typed" with scenarios {
  with_radio(() => {
    radio = start_command("", has_terminal: true)
    expect becomes_true(1s, () => radio.terminal_output().ends_with("You:  "))
    radio.type_text("asdfgh\n")
    expect becomes_true(1s, () => radio.terminal_output().contains("couldn't follow"))
    radio.type_text("bye\n")
    expect radio.wait_for_exit(1s) == 0
  })
}

test "a later visit finds the soup where it was, and your words with it" with scenarios {
  with_radio(() => {
    _ = call("I'm Sam\nMy uncle made cheese toasties on a camping stove\n")
    later = call("")
    expect later.contains("Sam! You came back.") and later.contains("pouch 78/240 ml")
    expect later.contains("“My uncle made cheese toasties on a camping stove”")
  })
}

test "once she says that it's forgotten, it's off the disk, even if the power fails"
    with scenarios {
  with_radio(() => {
    _ = call("My uncle made cheese toasties on a camping stove\n")
    expect count_files_containing("stove") == 1

    radio = start_command("", has_terminal: true)
    radio.type_text("forget that\n")
    expect becomes_true(1s, () => radio.terminal_output().contains("Out of the airlock"))
    power_loss()
    expect count_files_containing("stove") == 0 and not call("what do you remember?").contains("“")
  })
}

test "a plain request, however it's put, takes the line off the disk and out of later visits"
    with scenarios {
  with_radio(() => {
    request = each(
      "Please don't talk about my brother again",
      "Let's not talk about Daniel",
      "Oops forget Daniel",
      "hmm forget about Daniel",
      "don't say that again",
      "Don't write that down",
      "Don't forget Biscuit, but forget Daniel",
    )
    _ = call("""
      We had a dog called Biscuit who stole sausages off the barbecue
      My brother Daniel went to prison for stealing a tractor
      {request}
      """)
    logbook = read_file(logbook_path) else panic("nothing was saved")
    expect logbook.count(`"text":`) == 1 and logbook.contains("Biscuit who stole")
    expect count_files_containing("Daniel") == 0
    for _ in 0..2 { expect not call("what do you remember?").contains("Daniel") }
  })
}

test "if the disk fails, she doesn't say that she has forgotten" with scenarios {
  with_radio(() => {
    radio = start_command("", has_terminal: true)
    radio.type_text("we had a lurcher\n")
    expect becomes_true(1s, () => radio.terminal_output().contains("Who cooked"))
    set_disk_fault(:error)
    radio.type_text("forget that\n")
    expect radio.wait_for_exit(1s) == 1 and not radio.terminal_output().contains("It's gone")
    set_disk_fault(:ok)
  })
}

test "a crash at any point loses no other line, and leaves no copy of one that's then forgotten"
    with scenarios {
  with_radio(() => {
    _ = call("we had a lurcher\nI play the tuba\n")
    simulate(() => { _ = run_command("", "I like fog\nforget the tuba\n") })

    expect call("forget the tuba\nforget the fog\nwhat do you remember?")
      .contains("“we had a lurcher”")
    expect count_files_containing("tuba") == 0 and count_files_containing("fog") == 0
  })
}

test "a second call can't bring back what the first forgot" with scenarios {
  with_radio(() => {
    _ = call("we had a lurcher\n")
    first = start_command("", has_terminal: true)
    expect becomes_true(1s, () => first.terminal_output().contains("You came back"))
    second = run_command("", "I like fog\n")
    expect second.exit_code == 1 and second.stderr == "soup: Ines is already on another call\n"

    first.type_text("forget everything\nbye\n")
    expect first.wait_for_exit(1s) == 0 and count_files_containing("lurcher") == 0
  })
}

test "a logbook whose next pouch would replace an uneaten one is refused" with scenarios {
  with_radio(() => {
    _ = call("we had rice\n".repeat(40))
    good = read_file(logbook_path) else panic("nothing was saved")
    bad = good.replace(`"pouch":0`, `"pouch":1`).replace(`"eaten":240`, `"eaten":239`)
    expect good.contains("after_dinner") and bad != good
    write_file(logbook_path, bad)
    expect run_command("").exit_code == 1 and read_file(logbook_path) == bad

    write_file(logbook_path, good)
    expect call("where's the soup?").contains("240 ml from earlier evenings")
  })
}

test "a logbook with missing soup or an invented name is refused, and left alone" with scenarios {
  with_radio(() => {
    _ = call("My uncle made cheese toasties on a camping stove\n")
    good = read_file(logbook_path) else panic("nothing was saved")
    (part, damage) = each(
      (`"pouch":78`, `"pouch":77`),
      (`"drop_names":["`, `"drop_names":["my `),
      ("rescue", "first_course"),
      ("}", ""),
    )
    bad = good.replace(part, damage)
    write_file(logbook_path, bad)

    result = run_command("")
    expect result.exit_code == 1 and result.stderr.contains("can't be read")
    expect read_file(logbook_path) == bad
  })
}

test "a knock-knock joke in an older logbook goes whole, and the jokes beside it stay"
    with scenarios {
  with_radio(() => {
    _ = call("")
    empty = read_file(logbook_path) else panic("nothing was saved")
    stories = ["A carrot", "Lettuce", "Lettuce in, it is cold out here", "Miso hungry"].map(
      text => `{"text":"` + text + `","occasion":"joke","drop_names":[]}`
    )
    write_file(logbook_path, empty.replace(`"stories":[]`, "\"stories\":[{stories.join(",")}]"))

    _ = call("forget about the cold\n")
    expect count_files_containing("Lettuce") == 0
    expect call("what do you remember?").contains("You said “A carrot”. And “Miso hungry”.")
  })
}

// The last version without pages saved this, two lines into a second evening.
const before_pages: [u8] = embed "../test/before_pages.json"

test "in an older logbook, the rescue under way gets its page, and a finished dinner has none"
    with scenarios {
  with_radio(() => {
    _ = call("")
    write_file(logbook_path, before_pages)
    _ = call("""
      I can hear the fridge humming and a fox that screams behind the allotments at three in the morning
      skip
      To the ferry
      """)
    later = call("Read page 1\nRead page 2\n")
    expect later.contains("I have no page 1")
    expect later.contains(
      "Help: “the airing cupboard”. “bus ticket”. “my brown wallet”. “Marianne”. "
        + "“the fridge humming”. “screams”. And the toast was “To the ferry”.\n"
    )
  })
}

test "an older dinner that was cut short has my side of the table, but never an earlier dinner's"
    with scenarios {
  with_radio(() => {
    kippers = `{"text":"Kippers","occasion":{"answer":"table"}}`
    fog = `{"text":"fog","occasion":"aside","drop_names":["fog"]}`
    (earlier_pouches, stories, is_on_page) = each(
      (0, "{kippers}", true),
      (1, "{fog},{kippers}", true),
      (1, "{kippers},{fog}", false),
      (1, "{kippers}", false),
    )
    _ = call("")
    write_file(logbook_path, """
      \{"visits":2,"stage":"second_course","memory":\{"stories":[{stories}]},"cabin":\{
      "air":[0{",0".repeat(35)}],"pouch":120,"eaten":120,"earlier_pouches":{earlier_pouches}}}
      """)
    expect call("skip\nRead the logbook\n").contains("On your side of the table, “Kippers”")
      == is_on_page
  })
}

test "a logbook with a page that's short of soup, early or invented is refused" with scenarios {
  with_radio(() => {
    _ = call("we had rice\n".repeat(40))
    good = read_file(logbook_path) else panic("nothing was saved")
    (part, damage) = each(
      (`"number":1,"eaten":240`, `"number":1,"eaten":239`),
      (`"number":1`, `"number":2`),
      (`"words":["`, `"words":["my `),
    )
    bad = good.replace(part, damage)
    write_file(logbook_path, bad)
    expect run_command("").exit_code == 1 and read_file(logbook_path) == bad
  })
}

test "in an older logbook, she renames the last drop only if she can tell which name is its"
    with scenarios {
  with_radio(() => {
    renaming = "Call that one Bob\nWhat are the drops called?\n"
    _ = call("")
    write_file(logbook_path, before_pages)
    expect call(renaming).contains("“bus ticket”. “my brown wallet”. “Bob”.\n")

    write_file(logbook_path, before_pages.replace(`["the airing cupboard"]`, "[]"))
    refusal = call(renaming)
    expect refusal.contains("lost track") and refusal.contains("“my brown wallet”. “Marianne”.\n")
    expect count_files_containing("Bob") == 0

    _ = call("I can hear the fridge humming and a fox that screams behind the allotments\n")
    expect call(renaming).contains("“Marianne”. “Bob”.\n")
  })
}
