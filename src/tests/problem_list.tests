// The list of problems: what it says, what it marks as new, and what the limit does to it.
import server/scenarios { start_command }
import ../step { Step }
import ../test_helpers/examples
import ../test_helpers/keys { down, end, escape, mention_too_soon, next_field, select, up }
import ../test_helpers/machine { on_machine, open, open_quest, press, screen_after, screen_of }
import ../test_helpers/outlines { sample, with_many_visits }
import ../test_helpers/screens { entries, prose }
import ../test_helpers/sessions { Editor, editor_of }

test "problems are marked in the margin" {
  var editor = editor_of(outlines.outline("A: One. | mentions x\nA: Two.\n  A: Three."))
  screen = editor.press("")
  expect screen.contains("!  #1") and screen.contains("×  #2") and screen.contains("×  #3")
}

test "n goes round the problems, and so do the arrows after Tab" {
  var editor = editor_of(outlines.outline("A: One.\nA: Two.\nA: Three."))
  editor.press("")
  for (keys, row) in [("n", 1), ("n", 2), ("n", 1), ("\t{down}", 2)] {
    editor.press(keys)
    expect editor.app.cursor == row
  }
}

// Each line's id differs from its row once the first is moved to the end.
const cellar = """
  > Never. | requires never
  A: Well?
    > Leave. | requires !down
    > Go down. | requires key !down | sets down
      A: It's dark.
        -> 5
    > Take the key. | sets key
      -> 2
  """

test "a problem's choices are listed in order, and its lines go by their ids" {
  var editor = editor_of(outlines.outline(cellar))
  screen = editor.press("J")
  expect screen.contains("From #5, no choices")
  expect screen.contains(`Choose: "Take the key." → "Go down." `)
  expect editor.press("nn").contains("#2 is taken before #1 is looked at.")
}

test "a problem's choices say which of two replies with the same words to take" {
  var editor = editor_of(outlines.outline("""
    A: Well?
      > Yes.
      > Yes.
        A: Tam. | mentions Tam
    """))
  expect editor.press("").contains(`Choose: "Yes." (#3)`)
}

test "a move's problem is shown as new, with the choices that reproduce it" {
  var editor = editor_of(sample())
  expect editor.press("").contains("None found in 12 combinations")
  screen = editor.press(mention_too_soon)
  expect screen.contains("Problems: 1, 1 new") and screen.contains("Mentions Tam too soon #7")
  expect screen.contains(`Choose: "Where did Tam go?"`)
  expect not editor.press("K").contains("new")
  expect editor.press("uuu").contains("Problems: 0")
}

// The steps of the route to each dead end that's marked as new.
fn Editor.new_dead_ends(self) -> List<List<Step>> {
  :done(list) = @app.analysis else panic("there's no list")
  var routes = List<List<Step>>()
  for at, problem in list.report.problems {
    if problem.kind is :dead_end(_) and list.is_new.value[at] { routes.push(problem.route) }
  }

  routes
}

test "a dead end inside the first line and one as the visit opens are each new in turn" {
  var editor = editor_of(outlines.outline("> Hello | requires a\n  > Bye\n* Rain | sets a"))
  editor.press("")
  inside = editor.press("{down}e\tb\r")
  expect inside.contains("Problems: 3, 2 new") and inside.contains("new Unreachable #2")
  expect inside.count("new Dead end #1") == 1
  expect editor.new_dead_ends() == [[:event(2), :away, :opening, :line(0)]]

  editor.press("{up}e{next_field}\r")
  opening = editor.press("e\ta\r")
  expect opening.contains("Problems: 3, 1 new") and opening.count("new Dead end #1") == 1
  expect editor.new_dead_ends() == [[:opening]]
}

test "a dead end as the first visit opens is listed at whichever line is first" {
  var editor = editor_of(outlines.outline("> Hello | requires a\n> Bye | requires a"))
  listed = prose(editor.press(""))
  expect listed.contains("Problems: 3 ") and listed.contains("╮ ▸ Dead end #1 ")
  expect listed.contains(
    "The player has to reply, but every reply is locked. It takes no choices to get there."
  )

  moved = editor.press("J")
  expect moved.contains("Problems: 3, 1 new") and moved.contains("new Dead end #2 ")
}

test "a dead end as a later visit opens says so" {
  var editor = editor_of(with_many_visits(outlines.outline("> Hello | requires !a | sets a")))
  listed = prose(editor.press(""))
  expect listed.contains("Problems: 1 ") and listed.contains("Dead end #1 ")
  expect listed.contains("As the visit opens, the player has to reply, but every reply is locked.")
  expect listed.contains(`Choose: "Hello" → visit 2 ╰`)
}

test "the exploration catches up with a burst of edits" with scenarios {
  on_machine(() => { press(open(), "sAnn\tOne.\rSTwo.\rSThree.\r", "Problems: 2") })
}

test "no line is called unreachable during an exploration, or after one that was cut short" {
  // The first move leaves few enough combinations for this limit, and the second brings more.
  var editor = editor_of(sample(), max_states: 4)
  expect editor.press("{down}<").contains("Unreachable")
  editor.session.send_keys("K")
  expect editor.screen().contains("Exploring") and not editor.screen().contains("Unreachable")

  screen = editor.press("")
  expect screen.contains("Stopped after") and not screen.contains("Unreachable")
}

test "no line is called unreachable if --limit stops the exploration" with scenarios {
  on_machine(() => {
    editor = start_command("inn --limit 1", has_terminal: true)
    press(editor, "", "Outline")
    press(editor, "sAnn\tOne.\rSTwo.\r", "#2 Ann: Two.")
    press(editor, "", "Stopped after")
    expect not screen_of(editor).contains("Unreachable") and not screen_of(editor).contains("×")
  })
}

test "no line or event of the quest is called unreachable if --limit stops the exploration"
    with scenarios {
  on_machine(() => {
    shown = screen_after(open_quest("inn --limit 20"), end)
    expect shown.contains("Stopped after") and shown.contains("#32 ◆ Event")
    expect not shown.contains("Unreachable") and not shown.contains("×")
  })
}

test "events whose flags nothing requires stop neither the exploration nor P" {
  var editor = editor_of(examples.quest_with_deeds())
  editor.session.resize((80, 50))
  expect editor.press("").contains("None found")
  expect entries(editor.press("{select(31)}P")).join(" ")
    == "Visit1 #1 #2 #3 #4 #2 #6 #7 #8 #9 #10 #2 #28 #29 #32 Visit2 #1 #2 #30 ▸#31"

  screen = editor.press("{escape}v")
  expect screen.contains("Problems: 2,") and not screen.contains("Stopped")
  expect screen.contains("Unreachable #30") and screen.contains("Unreachable #32")
}
