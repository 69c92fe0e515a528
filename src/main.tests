import sockets { FakeSignals }
import system { FakeDisk, FakeEnv, FakeLog, FakeStdin, FakeStdout }
import unix { FakeTerminal }
import server/scenarios { HostProcess, read_file_bytes, start_command, write_file }
import ./test_helpers/examples
import ./test_helpers/keys {
  add_event, add_hand_in, backspace, ctrl_c, down, end, escape, home, next_field, page_up, select,
  up,
}
import ./test_helpers/machine {
  exit_after, on_machine, open, open_quest, open_tavern, press, screen_after, screen_of,
}
import ./test_helpers/outlines
import ./test_helpers/screens { entries, prose }

test "the exploration catches up with a burst of edits" with scenarios {
  on_machine(() => { press(open(), "sAnn\tOne.\rSTwo.\rSThree.\r", "Problems: 2") })
}

test "no line is called unreachable if --limit stops the exploration" with scenarios {
  on_machine(() => {
    editor = start_command("inn --limit 1", has_terminal: true)
    press(editor, "", "Outline")
    press(editor, "sAnn\tOne.\rSTwo.\r", "#2 Ann: Two.")
    press(editor, "", "Stopped after")
    expect not screen_of(editor).contains("Unreachable") and not screen_of(editor).contains("×")
  })
}

type WayOut = q | ctrl_c | sigterm

// The simulated machine doesn't show a terminal's mode, so this runs main on separate fakes.
test "the terminal's mode is put back on leaving"
    with Env = FakeEnv { arguments: ["inn"], trusts_arguments: true },
      Log = FakeLog.new(),
      Signals = FakeSignals.new(),
      Stdin = FakeStdin { input: [], stays_open: true },
      Stdout, Console = FakeStdout.new(),
      Terminal = FakeTerminal.new(),
      Fs, Disk, FileInfo, FileControl = FakeDisk.new() {
  run_as_written()  // If the key or the signal were lost, the editor would rightly keep running.
  way = each(WayOut.all)
  match way {
    :q => Stdin.after(1s, "q")
    :ctrl_c => Stdin.after(1s, ctrl_c)
    :sigterm => Signals.after(1s, :term)
  }

  expect main() == if way is :q { 0 } else { 130 }
  expect Signals.exit_signal == if way is :sigterm { :term } else { none }
  expect Terminal.set_input_mode.calls.any(call => call.args.mode is not :normal)
  expect Terminal.mode is :normal
}

test "it says so if there's no terminal" with scenarios {
  on_machine(() => {
    editor = start_command("inn")
    expect editor.wait_for_exit(10s) == 1 and editor.stderr().contains("can't use the terminal")
  })
}

test "the quest is made by keys, and its hand-in is only reached with the event and many visits"
    with scenarios {
  on_machine(() => {
    editor = open_tavern()
    alone = prose(screen_after(editor, add_hand_in))
    expect alone.contains("Problems: 1 ") and alone.contains("Unreachable #30")
    expect alone.contains("Nothing sets found to yes.")

    for (adding, clearing) in [(add_event, "v"), ("u", "U")] {
      first = prose(screen_after(editor, adding))
      both = first + prose(screen_after(editor, "n") + screen_after(editor, "n"))
      expect first.contains("Problems: 2") and not first.contains("many visits")
      expect first.contains("Unreachable #30") and first.contains("Unreachable #32")
      expect both.contains("Whenever #30") and both.contains("Whenever #32")
      expect not both.contains("Nothing sets")
      press(editor, clearing, "None found")
    }

    expect exit_after(editor, "wq") == 0
      and read_file_bytes("inn/conversation.json") == examples.quest
  })
}

test "an event that needs nothing leads to an early mention, until it reveals the topic"
    with scenarios {
  on_machine(() => {
    editor = open_quest()
    shown = prose(screen_after(editor, "{end}e{next_field}\r"))
    expect shown.contains("Problems: 1,") and shown.contains("Mentions Morwen too soon #30")
    expect shown.contains(`Choose: event #32 "Finds Morwen" → "I found Morwen." ╰`)
    press(editor, "e\t\t\tMorwen\r", "None found")
  })
}

test "a problem in the hand-in is played across the event and the return" with scenarios {
  on_machine(() => {
    editor = open_quest()
    listed = prose(screen_after(editor, "{end}{up}e\t\tmill\r"))
    expect listed.contains("Problems: 1,") and listed.contains("Mentions mill too soon #31")
    expect listed.contains(
      `Choose: "An ale, and have one yourself." → "Any work going?" → "Is it about Morwen?" → `
        + `"I'll do it." → "Goodnight." → event #32 "Finds Morwen" → visit 2 → "I found Morwen." ╰`
    )

    start = screen_after(editor, "\r")
    expect start.contains("locked: ◆ Event: Finds Morwen") and start.contains("★ 1 Start visit 1")
    var shown = start
    for _ in 0..9 {
      (_, some(starred)) = shown.cut_text("│★ ") else panic("nothing has a ★ in {shown}")
      shown = screen_after(editor, starred[..1])
    }

    expect shown.contains("▸ #31 Marta: Bless you.") and shown.contains("▸ Mentions mill too soon.")
    expect shown.contains("#32 ◆ Event: Finds Morwen") and shown.contains("── Visit 2 ──")
    expect shown.contains("Flags: paid hired !rude found")
    expect screen_after(editor, backspace.repeat(3)).contains("Flags: paid hired !rude !found")
    expect screen_after(editor, backspace.repeat(6)) == start
    expect screen_after(editor, "f") == shown
  })
}

test "a second visit can be a dead end, even if an event could prevent it" with scenarios {
  on_machine(() => {
    editor = open()
    expect screen_after(editor, "sGuard\tHalt.\rrMy pass.\t!passed\tpassed\r")
      .contains("None found")
    for keys in ["v", "ELoses it\t\t!passed\r"] {
      shown = prose(screen_after(editor, keys))
      expect shown.contains("Problems: 1") and shown.contains("Dead end #1")
      expect shown.contains(`Choose: "My pass." → visit 2 ╰`)
    }

    expect screen_of(editor).contains("#3 ◆ Event: Loses it [sets !passed]")
  })
}

test "neither a return nor an event gets the player out of a loop" with scenarios {
  on_machine(() => {
    editor = open_tavern()
    expect screen_after(editor, "v").contains("None found")
    for keys in ["{down.repeat(24)}d{home}{down.repeat(17)}d", "EForgiven\t\t!rude\r"] {
      shown = screen_after(editor, keys)
      expect shown.contains("Problems: 1") and shown.contains("Endless loop #2")
    }

    expect screen_of(editor).contains("#30 ◆ Event: Forgiven [sets !rude]")
  })
}

test "an event can come before the only visit, and what's refused of it changes nothing"
    with scenarios {
  on_machine(() => {
    editor = open_tavern()
    press(editor, "", "None found")
    shown = prose(screen_after(editor, "EA friend pays\t\tpaid\rw"))
    expect shown.contains("Problems: 2,")
    expect shown.contains("Morwen too soon #8") and shown.contains("Morwen too soon #18")
    expect shown.contains(
      `Choose: event #30 "A friend pays" → "Any work going?" → "Is it about Morwen?" ╰`
    )

    press(editor, "m", "An event can't be moved.")
    press(editor, "s", "Nothing can be nested in an event.")
    press(editor, "{up}j{end}\r", "A jump has to go to a speech.")
    _ = screen_after(editor, escape)
    press(editor, "EBrawl\t\tpaid rude\r", `"paid rude" has a space in it.`)
    expect not screen_after(editor, escape).contains("not saved") and exit_after(editor, "q") == 0
  })
}

test "no line or event of the quest is called unreachable if --limit stops the exploration"
    with scenarios {
  on_machine(() => {
    shown = screen_after(open_quest("inn --limit 20"), end)
    expect shown.contains("Stopped after") and shown.contains("#32 ◆ Event")
    expect not shown.contains("Unreachable") and not shown.contains("×")
  })
}

// Finds out which line is selected in the outline, by starting to move it.
fn expect_selected(editor: HostProcess, id: Int) {
  expect screen_after(editor, "m").contains("Moving #{id}.")
  _ = screen_after(editor, escape)
}

test "P plays to the selected line, and Esc comes back to it with nothing to save" with scenarios {
  on_machine(() => {
    editor = open_tavern()
    shown = screen_after(editor, "{select(9)}P")
    expect entries(shown).join(" ") == "#1 #2 #3 #4 #2 #6 #7 #8 ▸#9"
    expect shown.contains("Flags: paid !hired !rude")
    expect shown.contains("1 > I'll do it.") and shown.contains("2 > Let me think.")
    expect screen_after(editor, "1").contains("Flags: paid hired")
    _ = screen_after(editor, escape)
    expect_selected(editor, 9)
    expect exit_after(editor, "q") == 0
      and read_file_bytes("inn/conversation.json") == examples.tavern
  })
}

test "after P, choices are taken back to the start, and the ★ shows the way again" with scenarios {
  on_machine(() => {
    editor = open_tavern()
    shown = screen_after(editor, "{select(10)}P")
    expect entries(shown).last_items(2) == ["▸#10", "#2"] and shown.contains("Flags: paid hired ")

    back = screen_after(editor, backspace)
    expect back.contains("Flags: paid !hired") and back.contains("★ 1 > I'll do it.")
    start = screen_after(editor, backspace.repeat(3))
    expect start.contains("Flags: !paid !hired !rude") and not start.contains("problem")
    expect start.contains("★ 1 > An ale, and have one yourself.")
    expect screen_after(editor, "f") == shown

    expect screen_after(editor, backspace.repeat(4)).contains("3 > Goodnight.")
    expect screen_after(editor, "3").contains("You've left the route to #10.")
    _ = screen_after(editor, escape)
    expect_selected(editor, 29)
  })
}

const first_visit = "Visit1 #1 #2 #3 #4 #2 #6 #7 #8 #9 #10 #2 #28 #29"

// The transcript of a playtest that's just too long for the screen.
fn both_pages(editor: HostProcess, last_page: Str) -> Text {
  (top, bottom) = (entries(screen_after(editor, page_up)), entries(last_page))
  for at in 0..top.size {
    if top[at..] == bottom.first_items(top.size - at) { return (top[..at] + bottom).join(" ") }
  }

  panic("the pages don't overlap")
}

fn expect_hand_in(editor: HostProcess, shown: Str) {
  expect shown.contains("▸ #31 Marta: Bless you.") and shown.contains("Start visit 3")
  expect shown.contains("Flags: paid hired !rude found")
  expect both_pages(editor, shown) == "{first_visit} #32 Visit2 #1 #2 #30 ▸#31"
}

test "P plays through an event and a second visit to the hand-in" with scenarios {
  on_machine(() => {
    editor = open_quest()
    expect_hand_in(editor, screen_after(editor, "{select(31)}P"))
  })
}

test "P plays to an event" with scenarios {
  on_machine(() => {
    editor = open_quest()
    shown = screen_after(editor, "{select(32)}P")
    expect shown.contains("Flags: paid hired !rude found") and shown.contains("Start visit 2")
    expect both_pages(editor, shown) == "{first_visit} ▸#32"
  })
}

test "P says what can't be reached after an edit, and leaves undo and redo alone" with scenarios {
  on_machine(() => {
    editor = open_quest()
    refused = screen_after(editor, "{select(31)}vP")
    expect refused.contains("#31 can't be reached.") and refused.contains("Outline")
    expect_selected(editor, 31)
    expect screen_after(editor, "{down}P").contains("#32 can't be reached.")
    expect_hand_in(editor, screen_after(editor, "uP"))
    expect screen_after(editor, escape).contains("Outline · many visits")
    expect screen_after(editor, "U").contains("Outline (not saved) ─")
  })
}

test "P plays a move that isn't saved, and leaves the problems as they were" with scenarios {
  is_at_once = each(false, true)
  on_machine(() => {
    editor = open_tavern()
    press(editor, "", "None found")
    keys = "{select(8)}<<{down}"
    before = screen_after(editor, keys)
    expect before.contains("Mentions Morwen too soon #8")
    if is_at_once { press(editor, "uu", "None found") }

    shown = screen_after(editor, if is_at_once { "{keys}P" } else { "P" })
    expect entries(shown).join(" ") == "#1 #2 #8 ▸#9"
    expect shown.contains("Flags: !paid !hired !rude")
    expect screen_after(editor, escape).cut_text("Problems").1 == before.cut_text("Problems").1
  })
}

test "P plays to a jump, which isn't shown" with scenarios {
  on_machine(() => {
    editor = open_tavern()
    shown = screen_after(editor, "{select(5)}P")
    expect entries(shown).join(" ") == "#1 #2 #3 #4 #2" and shown.contains("Flags: paid ")
    _ = screen_after(editor, escape)
    expect_selected(editor, 5)
  })
}

test "P does nothing in an empty conversation" with scenarios {
  on_machine(() => {
    editor = open()
    before = screen_after(editor, "")
    expect screen_after(editor, "P") == before and exit_after(editor, "q") == 0
  })
}

test "P doesn't call the hand-in unreachable if --limit stops its search" with scenarios {
  on_machine(() => {
    shown = screen_after(open_quest("inn --limit 20"), "{select(31)}P")
    expect shown.contains("The search stopped before it found #31. A higher --limit goes further.")
  })
}

test "after a long search, P plays the route or says why it can't, and the problems follow"
    with scenarios {
  (command, id, expected) = each(
    ("inn", 3, "▸  #3 A: At last. Really."),
    ("inn", 4, "#4 can't be reached."),
    ("inn --limit 11000", 3, "The search stopped before it found #3."),
  )
  on_machine(() => {
    write_file("inn/conversation.json", storage.encode(outlines.far_off()))
    editor = start_command(command, has_terminal: true)
    press(editor, "", "Outline")
    press(editor, "{select(3)}e Really.\r{select(id)}P", expected)
    press(editor, escape, "Problems: ")
  })
}
