// P, which plays a route to the selected line or event.
import random
import server/scenarios { HostProcess, read_file_bytes, start_command, write_file }
import ../app { default_max_states }
import ../directions
import ../storage
import ../test_helpers/examples
import ../test_helpers/keys { backspace, down, escape, mention_too_soon, page_up, select }
import ../test_helpers/machine {
  exit_after, on_machine, open, open_quest, open_tavern, press, screen_after,
}
import ../test_helpers/outlines { Variety, drawn, sample, shuffled }
import ../test_helpers/screens { entries }
import ../test_helpers/sessions { choice_count, editor_of }

// Finds out which line is selected in the outline, by starting to move it.
fn expect_selected(editor: HostProcess, id: Int) {
  expect screen_after(editor, "m").contains("Moving #{id}.")
  _ = screen_after(editor, escape)
}

test "P plays to the selected line, and Esc comes back to it with nothing to save" with scenarios {
  on_machine(() => {
    editor = open_tavern()
    shown = screen_after(editor, "{select(9)}P")
    expect entries(shown).join(" ") == "#1 #2 #3 #4 #2 #6 #7 #8 ▸#9"
    expect shown.contains("Flags: paid !hired !rude")
    expect shown.contains("1 > I'll do it.") and shown.contains("2 > Let me think.")
    expect screen_after(editor, "1").contains("Flags: paid hired")
    _ = screen_after(editor, escape)
    expect_selected(editor, 9)
    expect exit_after(editor, "q") == 0
      and read_file_bytes("inn/conversation.json") == examples.tavern
  })
}

test "P plays to a jump, which isn't shown" with scenarios {
  on_machine(() => {
    editor = open_tavern()
    shown = screen_after(editor, "{select(5)}P")
    expect entries(shown).join(" ") == "#1 #2 #3 #4 #2" and shown.contains("Flags: paid ")
    _ = screen_after(editor, escape)
    expect_selected(editor, 5)
  })
}

test "P on a line that has a problem doesn't call it one, and stops where play goes round" {
  var editor = editor_of(outlines.outline("A: Tam. | mentions Tam\n  -> 1"))
  editor.press("")
  screen = editor.press("P")
  expect screen.count("▸") == 1 and screen.contains("▸  #1") and screen.contains("goes round")
  expect not screen.contains("too soon") and not screen.contains("Endless")
}

test "P does nothing in an empty conversation" with scenarios {
  on_machine(() => {
    editor = open()
    before = screen_after(editor, "")
    expect screen_after(editor, "P") == before and exit_after(editor, "q") == 0
  })
}

const first_visit = "Visit1 #1 #2 #3 #4 #2 #6 #7 #8 #9 #10 #2 #28 #29"

// The transcript of a playtest that's just too long for the screen.
fn both_pages(editor: HostProcess, last_page: Str) -> Text {
  (top, bottom) = (entries(screen_after(editor, page_up)), entries(last_page))
  for at in 0..top.size {
    if top[at..] == bottom.first_items(top.size - at) { return (top[..at] + bottom).join(" ") }
  }

  panic("the pages don't overlap")
}

fn expect_hand_in(editor: HostProcess, shown: Str) {
  expect shown.contains("▸ #31 Marta: Bless you.") and shown.contains("Start visit 3")
  expect shown.contains("Flags: paid hired !rude found")
  expect both_pages(editor, shown) == "{first_visit} #32 Visit2 #1 #2 #30 ▸#31"
}

test "P plays through an event and a second visit to the hand-in" with scenarios {
  on_machine(() => {
    editor = open_quest()
    expect_hand_in(editor, screen_after(editor, "{select(31)}P"))
  })
}

test "P plays to an event" with scenarios {
  on_machine(() => {
    editor = open_quest()
    shown = screen_after(editor, "{select(32)}P")
    expect shown.contains("Flags: paid hired !rude found") and shown.contains("Start visit 2")
    expect both_pages(editor, shown) == "{first_visit} ▸#32"
  })
}

test "P plays to every line and event that can be reached, and back, and changes nothing" (
  seed: u64,
) {
  var rng = random.new(seed)
  talk = shuffled(drawn(each(Variety.all), seed), edit rng)
  var editor = editor_of(talk)
  editor.session.resize((80, 100))
  editor.press("vvu")
  for row, wanted in talk.lines {
    editor.app.select(row)
    before = editor.press("")
    var screen = editor.press("P")
    :route(route) = directions.to_row(editor.app.talk.value, row, 1000) else {
      expect screen.contains("#{wanted.id} can't be reached.") and editor.press(escape) == before
      continue
    }

    expect editor.app.mode is :playing(now) and now.play.steps()[..route.size] == route
    expect screen.count("▸") == if wanted.target() is none { 1 } else { 0 }
    expect screen.contains("▸ {"#{wanted.id}".pad_start(3)} ") == (wanted.target() is none)

    arrived = screen
    choices = choice_count(talk, route)
    screen = editor.press(backspace.repeat(choices))
    for _ in 0..choices {
      expect screen.contains("★ to get to #{wanted.id}.") and screen.contains("skip to the line")
      expect not screen.contains("problem") and not screen.contains("▸")
      screen = editor.press("\r")
    }

    expect screen == arrived and editor.press(escape) == before and editor.app.cursor == row
  }

  expect editor.press("U").contains("Outline") and not editor.app.has_unsaved_changes()
  expect not editor.press("uu").contains("nothing to undo") and editor.app.talk.value == talk
}

test "after P, choices are taken back to the start, and the ★ shows the way again" with scenarios {
  on_machine(() => {
    editor = open_tavern()
    shown = screen_after(editor, "{select(10)}P")
    expect entries(shown).last_items(2) == ["▸#10", "#2"] and shown.contains("Flags: paid hired ")

    back = screen_after(editor, backspace)
    expect back.contains("Flags: paid !hired") and back.contains("★ 1 > I'll do it.")
    start = screen_after(editor, backspace.repeat(3))
    expect start.contains("Flags: !paid !hired !rude") and not start.contains("problem")
    expect start.contains("★ 1 > An ale, and have one yourself.")
    expect screen_after(editor, "f") == shown

    expect screen_after(editor, backspace.repeat(4)).contains("3 > Goodnight.")
    expect screen_after(editor, "3").contains("You've left the route to #10.")
    _ = screen_after(editor, escape)
    expect_selected(editor, 29)
  })
}

const two_ways = """
  A: Well?
    > Short.
      A: Here.
        A: And after.
    > Long.
      A: This way.
        -> 3
    > Neither.
  """

test "after P, Esc goes to the line if play got there by any way, and otherwise to the last" {
  (choice, shown, row) = each(
    ("", "Choose the replies marked ★ to get to #3.", 0),
    ("f", "▸  #3 A: Here.", 2),
    ("2", "▸  #3 A: Here.", 2),
    ("3", "You've left the route to #3.", 7),
  )
  var editor = editor_of(outlines.outline(two_ways))
  expect editor.press("{down}{down}P{backspace}{choice}").contains(shown)
  editor.press(escape)
  expect editor.app.cursor == row
}

test "P plays a move that isn't saved, and leaves the problems as they were" with scenarios {
  is_at_once = each(false, true)
  on_machine(() => {
    editor = open_tavern()
    press(editor, "", "None found")
    keys = "{select(8)}<<{down}"
    before = screen_after(editor, keys)
    expect before.contains("Mentions Morwen too soon #8")
    if is_at_once { press(editor, "uu", "None found") }

    shown = screen_after(editor, if is_at_once { "{keys}P" } else { "P" })
    expect entries(shown).join(" ") == "#1 #2 #8 ▸#9"
    expect shown.contains("Flags: !paid !hired !rude")
    expect screen_after(editor, escape).cut_text("Problems").1 == before.cut_text("Problems").1
  })
}

test "P plays at once after an edit, so the keys behind it go to the playtest" {
  var editor = editor_of(sample())
  editor.session.send_keys("{mention_too_soon}P{backspace}")
  expect editor.screen().contains("★ 2 > Where did Tam go?")
    and editor.app.analysis is :exploring(_)
}

test "P says what can't be reached after an edit, and leaves undo and redo alone" with scenarios {
  on_machine(() => {
    editor = open_quest()
    refused = screen_after(editor, "{select(31)}vP")
    expect refused.contains("#31 can't be reached.") and refused.contains("Outline")
    expect_selected(editor, 31)
    expect screen_after(editor, "{down}P").contains("#32 can't be reached.")
    expect_hand_in(editor, screen_after(editor, "uP"))
    expect screen_after(editor, escape).contains("Outline · many visits")
    expect screen_after(editor, "U").contains("Outline (not saved) ─")
  })
}

test "P doesn't say that a line can't be reached if the limit stopped its search" {
  var editor = editor_of(sample(), max_states: 4)
  screen = editor.press("{down.repeat(7)}P")
  expect screen.contains("stopped before it found #8.") and not screen.contains("be reached")
  expect editor.press("{down}P").contains("▸  #9")
}

test "P doesn't call the hand-in unreachable if --limit stops its search" with scenarios {
  on_machine(() => {
    shown = screen_after(open_quest("inn --limit 20"), "{select(31)}P")
    expect shown.contains("The search stopped before it found #31. A higher --limit goes further.")
  })
}

test "after a long search, P plays the route or says why it can't, and the problems follow"
    with scenarios {
  (command, id, expected) = each(
    ("inn", 3, "▸  #3 A: At last. Really."),
    ("inn", 4, "#4 can't be reached."),
    ("inn --limit 11000", 3, "The search stopped before it found #3."),
  )
  on_machine(() => {
    write_file("inn/conversation.json", storage.encode(outlines.far_off()))
    editor = start_command(command, has_terminal: true)
    press(editor, "", "Outline")
    press(editor, "{select(3)}e Really.\r{select(id)}P", expected)
    press(editor, escape, "Problems: ")
  })
}

test "a long search for a route is given up at any key, which does what it usually does" {
  (key, shown) =
    each((escape, "Outline"), ("v", "many visits"), ("e", "Speaker"), ("p", "Playtest"))
  var editor = editor_of(outlines.far_off(), default_max_states)
  expect editor.press("{down}{down}P").contains("Looking for a route to #3…")
  expect editor.press(key).contains(shown) and editor.app.mode is not :seeking
}

test "a long search is given up if another line is selected with no key, as by a click" {
  var editor = editor_of(outlines.far_off(), default_max_states)
  editor.press("{down}{down}P")
  editor.app.select(0)
  expect editor.app.mode is :browsing
}
