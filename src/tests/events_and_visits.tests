// Adding events and switching the visits, and what they do to the problems and the playtest.
import server/scenarios { read_file_bytes }
import ../conversation { Conversation }
import ../test_helpers/examples
import ../test_helpers/keys {
  add_event, add_hand_in, backspace, down, end, escape, home, next_field, up,
}
import ../test_helpers/machine {
  exit_after, on_machine, open, open_quest, open_tavern, press, screen_after, screen_of,
}
import ../test_helpers/outlines { sample, shape, with_many_visits }
import ../test_helpers/screens { prose }
import ../test_helpers/sessions { editor_of }

const errand = """
  A: Well?
    > Done it. | requires done
    > Bye. | sets asked
  * Runs the errand | requires asked | sets done | reveals news
  """

test "an event is shown below the lines, with its number and its tags" {
  var editor = editor_of(outlines.outline(errand))
  expect editor.press("")
    .contains("#4 ◆ Event: Runs the errand [requires asked] [sets done] [reveals news]")
}

test "an event is added below all the lines, and is edited, deleted, undone and redone" {
  var editor = editor_of(outlines.outline("A: Well?\n  > Bye."))
  form = editor.press("E")
  expect form.contains("New event")
    and not form.contains("Mentions")
    and not form.contains("Speaker")
  editor.press("Rain\t!wet\twet\tstorm\rESnow\r{up}")
  expect editor.app.talk.value == outlines.outline(
    "A: Well?\n  > Bye.\n* Rain | requires !wet | sets wet | reveals storm\n* Snow"
  )
  expect editor.press("e falls\r")
    .contains("#3 ◆ Event: Rain falls [requires !wet] [sets wet] [reveals storm]")
  expect editor.press("d").contains("Deleted the event.")
  for (key, expected) in [("", "1 .2 4"), ("u", "1 .2 3 4"), ("U", "1 .2 4"), ("uuu", "1 .2 3")] {
    editor.press(key)
    expect shape(editor.app.talk.value) == expected
  }
}

test "an event isn't moved or jumped to, and nothing goes inside it or below it" {
  (keys, message) = each(
    ("{end}{each("m", "K", "J", "<", ">")}", "An event can't be moved."),
    ("{end}{each("s", "r", "j")}", "Nothing can be nested in an event."),
    ("m{end}i", "Nothing can be nested in an event."),
    ("m{end}a", "Lines stay above the events."),
    ("J", "Lines stay above the events."),
    ("j{end}\r", "A jump has to go to a speech."),
  )
  var editor = editor_of(outlines.outline(errand))
  expect editor.press(keys).contains(message) and editor.app.talk.value == outlines.outline(errand)
}

test "lines can be added to a conversation that has only events" {
  var editor = editor_of(Conversation.new())
  editor.press("ERain\rESnow\rSAnn\tHello.\r{end}RHi.\r")
  expect shape(editor.app.talk.value) == "3 4 1 2"
}

test "v switches between one visit and many, which is explored afresh and undone" {
  var editor = editor_of(outlines.outline("A: Well?\n  > Once. | requires !x | sets x"))
  expect not editor.press(down).contains("many visits")
  for (key, is_many) in [("v", true), ("u", false), ("U", true), ("v", false)] {
    screen = editor.press(key)
    expect screen.contains("Outline (not saved) · many visits") == is_many
    expect screen.contains("Dead end") == is_many and editor.app.cursor == 1
  }
}

test "an empty conversation can have many visits" {
  var editor = editor_of(Conversation.new())
  expect editor.press("v").contains("many visits")
  expect editor.press("p1").contains("Start visit 3")
}

test "the quest is made by keys, and its hand-in is only reached with the event and many visits"
    with scenarios {
  on_machine(() => {
    editor = open_tavern()
    alone = prose(screen_after(editor, add_hand_in))
    expect alone.contains("Problems: 1 ") and alone.contains("Unreachable #30")
    expect alone.contains("Nothing sets found to yes.")

    for (adding, clearing) in [(add_event, "v"), ("u", "U")] {
      first = prose(screen_after(editor, adding))
      both = first + prose(screen_after(editor, "n") + screen_after(editor, "n"))
      expect first.contains("Problems: 2") and not first.contains("many visits")
      expect first.contains("Unreachable #30") and first.contains("Unreachable #32")
      expect both.contains("Whenever #30") and both.contains("Whenever #32")
      expect not both.contains("Nothing sets")
      press(editor, clearing, "None found")
    }

    expect exit_after(editor, "wq") == 0
      and read_file_bytes("inn/conversation.json") == examples.quest
  })
}

test "an event can come before the only visit, and what's refused of it changes nothing"
    with scenarios {
  on_machine(() => {
    editor = open_tavern()
    press(editor, "", "None found")
    shown = prose(screen_after(editor, "EA friend pays\t\tpaid\rw"))
    expect shown.contains("Problems: 2,")
    expect shown.contains("Morwen too soon #8") and shown.contains("Morwen too soon #18")
    expect shown.contains(
      `Choose: event #30 "A friend pays" → "Any work going?" → "Is it about Morwen?" ╰`
    )

    press(editor, "m", "An event can't be moved.")
    press(editor, "s", "Nothing can be nested in an event.")
    press(editor, "{up}j{end}\r", "A jump has to go to a speech.")
    _ = screen_after(editor, escape)
    press(editor, "EBrawl\t\tpaid rude\r", `"paid rude" has a space in it.`)
    expect not screen_after(editor, escape).contains("not saved") and exit_after(editor, "q") == 0
  })
}

test "an event that needs nothing leads to an early mention, until it reveals the topic"
    with scenarios {
  on_machine(() => {
    editor = open_quest()
    shown = prose(screen_after(editor, "{end}e{next_field}\r"))
    expect shown.contains("Problems: 1,") and shown.contains("Mentions Morwen too soon #30")
    expect shown.contains(`Choose: event #32 "Finds Morwen" → "I found Morwen." ╰`)
    press(editor, "e\t\t\tMorwen\r", "None found")
  })
}

test "a second visit can be a dead end, even if an event could prevent it" with scenarios {
  on_machine(() => {
    editor = open()
    expect screen_after(editor, "sGuard\tHalt.\rrMy pass.\t!passed\tpassed\r")
      .contains("None found")
    for keys in ["v", "ELoses it\t\t!passed\r"] {
      shown = prose(screen_after(editor, keys))
      expect shown.contains("Problems: 1") and shown.contains("Dead end #1")
      expect shown.contains(`Choose: "My pass." → visit 2 ╰`)
    }

    expect screen_of(editor).contains("#3 ◆ Event: Loses it [sets !passed]")
  })
}

test "neither a return nor an event gets the player out of a loop" with scenarios {
  on_machine(() => {
    editor = open_tavern()
    expect screen_after(editor, "v").contains("None found")
    for keys in ["{down.repeat(24)}d{home}{down.repeat(17)}d", "EForgiven\t\t!rude\r"] {
      shown = screen_after(editor, keys)
      expect shown.contains("Problems: 1") and shown.contains("Endless loop #2")
    }

    expect screen_of(editor).contains("#30 ◆ Event: Forgiven [sets !rude]")
  })
}

test "the playtest goes on to the next visit, and shows where each begins" {
  var editor = editor_of(with_many_visits(sample()))
  ended = editor.press("p2")
  expect ended.contains("── Visit 1 ──") and not ended.contains("── Visit 2 ──")
  expect ended.contains("Visit 1 has ended") and ended.contains("1 Start visit 2")
  expect editor.press("1").contains("── Visit 2 ──")
  expect editor.press(backspace) == ended
  editor.press(escape)
  expect editor.app.cursor == 8
}

test "before each visit, the playtest offers the events that can happen and shows the rest" {
  var editor = editor_of(with_many_visits(outlines.outline(errand)))
  first = editor.press("p")
  expect first.contains("1 Start visit 1") and first.contains("locked: ◆ Event: Runs the errand")
  expect not editor.press("1").contains("Event")

  second = editor.press("1")
  expect second.contains("1 ◆ Event: Runs the errand") and second.contains("2 Start visit 2")
  expect editor.press("1").contains("#4 ◆ Event: Runs the errand")
  expect editor.press("2").contains("1 > Done it.")
  expect editor.press("{backspace}{backspace}") == second
    and editor.press("{backspace}{backspace}{backspace}") == first
}

test "with one visit, the playtest offers no event after the ending" {
  var editor = editor_of(outlines.outline(errand))
  screen = editor.press("p11")
  expect screen.contains("── Visit 1 ──") and screen.contains("The conversation ends.")
  expect not screen.contains("Event")
}

test "a problem in the hand-in is played across the event and the return" with scenarios {
  on_machine(() => {
    editor = open_quest()
    listed = prose(screen_after(editor, "{end}{up}e\t\tmill\r"))
    expect listed.contains("Problems: 1,") and listed.contains("Mentions mill too soon #31")
    expect listed.contains(
      `Choose: "An ale, and have one yourself." → "Any work going?" → "Is it about Morwen?" → `
        + `"I'll do it." → "Goodnight." → event #32 "Finds Morwen" → visit 2 → "I found Morwen." ╰`
    )

    start = screen_after(editor, "\r")
    expect start.contains("locked: ◆ Event: Finds Morwen") and start.contains("★ 1 Start visit 1")
    var shown = start
    for _ in 0..9 {
      (_, some(starred)) = shown.cut_text("│★ ") else panic("nothing has a ★ in {shown}")
      shown = screen_after(editor, starred[..1])
    }

    expect shown.contains("▸ #31 Marta: Bless you.") and shown.contains("▸ Mentions mill too soon.")
    expect shown.contains("#32 ◆ Event: Finds Morwen") and shown.contains("── Visit 2 ──")
    expect shown.contains("Flags: paid hired !rude found")
    expect screen_after(editor, backspace.repeat(3)).contains("Flags: paid hired !rude !found")
    expect screen_after(editor, backspace.repeat(6)) == start
    expect screen_after(editor, "f") == shown
  })
}
