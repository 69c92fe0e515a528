import sockets { FakeSignals }
import system { FakeDisk, FakeEnv, FakeLog, FakeStdin, FakeStdout }
import unix { FakeTerminal }
import server/scenarios { HostProcess, read_file_bytes, start_command, write_file }
import ./test_helpers/examples
import ./test_helpers/keys { backspace, ctrl_c, down, escape, page_up, select }
import ./test_helpers/machine {
  exit_after, on_machine, open, open_quest, open_tavern, press, screen_after,
}
import ./test_helpers/outlines
import ./test_helpers/screens { entries }

type WayOut = q | ctrl_c | sigterm

// The simulated machine doesn't show a terminal's mode, so this runs main on separate fakes.
test "the terminal's mode is put back on leaving"
    with Env = FakeEnv { arguments: ["inn"], trusts_arguments: true },
      Log = FakeLog.new(),
      Signals = FakeSignals.new(),
      Stdin = FakeStdin { input: [], stays_open: true },
      Stdout, Console = FakeStdout.new(),
      Terminal = FakeTerminal.new(),
      Fs, Disk, FileInfo, FileControl = FakeDisk.new() {
  run_as_written()  // If the key or the signal were lost, the editor would rightly keep running.
  way = each(WayOut.all)
  match way {
    :q => Stdin.after(1s, "q")
    :ctrl_c => Stdin.after(1s, ctrl_c)
    :sigterm => Signals.after(1s, :term)
  }

  expect main() == if way is :q { 0 } else { 130 }
  expect Signals.exit_signal == if way is :sigterm { :term } else { none }
  expect Terminal.set_input_mode.calls.any(call => call.args.mode is not :normal)
  expect Terminal.mode is :normal
}

test "it says so if there's no terminal" with scenarios {
  on_machine(() => {
    editor = start_command("inn")
    expect editor.wait_for_exit(10s) == 1 and editor.stderr().contains("can't use the terminal")
  })
}

// Finds out which line is selected in the outline, by starting to move it.
fn expect_selected(editor: HostProcess, id: Int) {
  expect screen_after(editor, "m").contains("Moving #{id}.")
  _ = screen_after(editor, escape)
}

test "P plays to the selected line, and Esc comes back to it with nothing to save" with scenarios {
  on_machine(() => {
    editor = open_tavern()
    shown = screen_after(editor, "{select(9)}P")
    expect entries(shown).join(" ") == "#1 #2 #3 #4 #2 #6 #7 #8 ▸#9"
    expect shown.contains("Flags: paid !hired !rude")
    expect shown.contains("1 > I'll do it.") and shown.contains("2 > Let me think.")
    expect screen_after(editor, "1").contains("Flags: paid hired")
    _ = screen_after(editor, escape)
    expect_selected(editor, 9)
    expect exit_after(editor, "q") == 0
      and read_file_bytes("inn/conversation.json") == examples.tavern
  })
}

test "after P, choices are taken back to the start, and the ★ shows the way again" with scenarios {
  on_machine(() => {
    editor = open_tavern()
    shown = screen_after(editor, "{select(10)}P")
    expect entries(shown).last_items(2) == ["▸#10", "#2"] and shown.contains("Flags: paid hired ")

    back = screen_after(editor, backspace)
    expect back.contains("Flags: paid !hired") and back.contains("★ 1 > I'll do it.")
    start = screen_after(editor, backspace.repeat(3))
    expect start.contains("Flags: !paid !hired !rude") and not start.contains("problem")
    expect start.contains("★ 1 > An ale, and have one yourself.")
    expect screen_after(editor, "f") == shown

    expect screen_after(editor, backspace.repeat(4)).contains("3 > Goodnight.")
    expect screen_after(editor, "3").contains("You've left the route to #10.")
    _ = screen_after(editor, escape)
    expect_selected(editor, 29)
  })
}

const first_visit = "Visit1 #1 #2 #3 #4 #2 #6 #7 #8 #9 #10 #2 #28 #29"

// The transcript of a playtest that's just too long for the screen.
fn both_pages(editor: HostProcess, last_page: Str) -> Text {
  (top, bottom) = (entries(screen_after(editor, page_up)), entries(last_page))
  for at in 0..top.size {
    if top[at..] == bottom.first_items(top.size - at) { return (top[..at] + bottom).join(" ") }
  }

  panic("the pages don't overlap")
}

fn expect_hand_in(editor: HostProcess, shown: Str) {
  expect shown.contains("▸ #31 Marta: Bless you.") and shown.contains("Start visit 3")
  expect shown.contains("Flags: paid hired !rude found")
  expect both_pages(editor, shown) == "{first_visit} #32 Visit2 #1 #2 #30 ▸#31"
}

test "P plays through an event and a second visit to the hand-in" with scenarios {
  on_machine(() => {
    editor = open_quest()
    expect_hand_in(editor, screen_after(editor, "{select(31)}P"))
  })
}

test "P plays to an event" with scenarios {
  on_machine(() => {
    editor = open_quest()
    shown = screen_after(editor, "{select(32)}P")
    expect shown.contains("Flags: paid hired !rude found") and shown.contains("Start visit 2")
    expect both_pages(editor, shown) == "{first_visit} ▸#32"
  })
}

test "P says what can't be reached after an edit, and leaves undo and redo alone" with scenarios {
  on_machine(() => {
    editor = open_quest()
    refused = screen_after(editor, "{select(31)}vP")
    expect refused.contains("#31 can't be reached.") and refused.contains("Outline")
    expect_selected(editor, 31)
    expect screen_after(editor, "{down}P").contains("#32 can't be reached.")
    expect_hand_in(editor, screen_after(editor, "uP"))
    expect screen_after(editor, escape).contains("Outline · many visits")
    expect screen_after(editor, "U").contains("Outline (not saved) ─")
  })
}

test "P plays a move that isn't saved, and leaves the problems as they were" with scenarios {
  is_at_once = each(false, true)
  on_machine(() => {
    editor = open_tavern()
    press(editor, "", "None found")
    keys = "{select(8)}<<{down}"
    before = screen_after(editor, keys)
    expect before.contains("Mentions Morwen too soon #8")
    if is_at_once { press(editor, "uu", "None found") }

    shown = screen_after(editor, if is_at_once { "{keys}P" } else { "P" })
    expect entries(shown).join(" ") == "#1 #2 #8 ▸#9"
    expect shown.contains("Flags: !paid !hired !rude")
    expect screen_after(editor, escape).cut_text("Problems").1 == before.cut_text("Problems").1
  })
}

test "P plays to a jump, which isn't shown" with scenarios {
  on_machine(() => {
    editor = open_tavern()
    shown = screen_after(editor, "{select(5)}P")
    expect entries(shown).join(" ") == "#1 #2 #3 #4 #2" and shown.contains("Flags: paid ")
    _ = screen_after(editor, escape)
    expect_selected(editor, 5)
  })
}

test "P does nothing in an empty conversation" with scenarios {
  on_machine(() => {
    editor = open()
    before = screen_after(editor, "")
    expect screen_after(editor, "P") == before and exit_after(editor, "q") == 0
  })
}

test "P doesn't call the hand-in unreachable if --limit stops its search" with scenarios {
  on_machine(() => {
    shown = screen_after(open_quest("inn --limit 20"), "{select(31)}P")
    expect shown.contains("The search stopped before it found #31. A higher --limit goes further.")
  })
}

test "after a long search, P plays the route or says why it can't, and the problems follow"
    with scenarios {
  (command, id, expected) = each(
    ("inn", 3, "▸  #3 A: At last. Really."),
    ("inn", 4, "#4 can't be reached."),
    ("inn --limit 11000", 3, "The search stopped before it found #3."),
  )
  on_machine(() => {
    write_file("inn/conversation.json", storage.encode(outlines.far_off()))
    editor = start_command(command, has_terminal: true)
    press(editor, "", "Outline")
    press(editor, "{select(3)}e Really.\r{select(id)}P", expected)
    press(editor, escape, "Problems: ")
  })
}
