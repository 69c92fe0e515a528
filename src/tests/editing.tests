// Reading the outline, and adding, moving and deleting its lines.
import server/scenarios
import ../conversation { Conversation }
import ../test_helpers/keys { ctrl_s, delete, down, end, escape, left, right, select, up }
import ../test_helpers/machine { has_file_with, on_machine, open_tavern, screen_after }
import ../test_helpers/outlines { sample, shape }
import ../test_helpers/screens { message }
import ../test_helpers/sessions { editor_of }

test "the outline shows each line, with its number and its tags" {
  var editor = editor_of(sample())
  screen = editor.press("")
  expect screen.contains("#1 Marta: What will it be?")
  expect screen.contains("#2 · > An ale. [requires !paid] [sets paid]")
  expect screen.contains("#4 · · · → #1 Marta: What will it be?")
}

test "a deep line and a long one can both be read" {
  written = List.filled_by(100, depth => "{"  ".repeat(depth)}A: Deep {depth}.").join("\n")
  var editor = editor_of(outlines.outline("{written}{" and on".repeat(30)} FIN"))
  screen = editor.press(end)
  expect screen.contains("Deep 99.") and screen.contains("FIN")
}

test "the arrows move the selection" {
  var editor = editor_of(sample())
  editor.press(down.repeat(2))
  expect editor.app.cursor == 2
}

test "a folded branch is skipped, and opens when a line in it is wanted" {
  var editor = editor_of(sample())
  expect editor.press("{down}{left}").contains("⋯ 2 more")
  editor.press(down)
  expect editor.app.cursor == 4
  expect not editor.press("{left}{left}{left}").contains("Goodbye")
  expect editor.press(right).contains("Goodbye")
  expect editor.press("p1{escape}p111{escape}").contains("To the mill.")
}

test "a conversation is written from nothing" {
  var editor = editor_of(Conversation.new())
  expect editor.press("").contains("Press s")
  editor.press("sMarta\tWell?\tale\r")
  editor.press("rAn ale.\t!paid\tpaid\t\tale\r")
  editor.press("sHere.\r{up}RBye.\r")
  expect editor.app.talk.value == outlines.outline("""
    Marta: Well? | reveals ale
      > An ale. | requires !paid | sets paid | mentions ale
        Marta: Here.
      > Bye.
    """)
}

test "no line can be started inside a jump" {
  var editor = editor_of(sample())
  expect editor.press("{down.repeat(3)}r").contains("Nothing can be nested in a jump.")
}

fn shape_after(keys: Str) -> Text {
  var editor = editor_of(sample())
  editor.press(keys)
  shape(editor.app.talk.value)
}

test "a branch is nudged up, down, out and in" {
  expect shape_after("{down}J") == "1 .5 ..6 ...7 ....8 .2 ..3 ...4 .9"
  expect shape_after("{down}JK") == shape(sample())
  expect shape_after("{down}<") == "1 .5 ..6 ...7 ....8 .9 2 .3 ..4"
  expect shape_after("{down.repeat(8)}>") == "1 .2 ..3 ...4 .5 ..6 ...7 ....8 ..9"
}

test "a branch is picked up and put somewhere else" {
  pick_up = "{down.repeat(6)}m{up.repeat(2)}"
  expect shape_after("{pick_up}i") == "1 .2 ..3 ...4 .5 ..6 ..7 ...8 .9"
  expect shape_after("{pick_up}b") == "1 .2 ..3 ...4 .7 ..8 .5 ..6 .9"
  expect shape_after("{pick_up}a") == "1 .2 ..3 ...4 .5 ..6 .7 ..8 .9"
  expect shape_after("{pick_up}{escape}i") == shape(sample())
}

test "a move that's refused says why, until the next key" {
  var editor = editor_of(sample())
  expect editor.press("K").contains("can't go any further")
  expect editor.press("m{down}i").contains("outside the branch")
  expect editor.press(down).contains("Moving #1.")
}

test "the arrows choose a place in the outline, even if they were in the list of problems" {
  var editor = editor_of(outlines.outline("A: One.\nA: Two."))
  editor.press("")
  editor.press("\t{each("m", "j")}{down}")
  expect editor.app.cursor == 1 and editor.session.focused_name() == "outline"
}

test "a jump follows its target when that's moved" {
  var editor = editor_of(sample())
  expect editor.press("{down.repeat(8)}j{up.repeat(3)}\r").contains("→ #6 Marta: Find him.")
  expect editor.press("g<<K").contains("→ #6 Marta: Find him.")
  expect shape(editor.app.talk.value) == "6 .7 ..8 1 .2 ..3 ...4 .5 .9 ..10"
}

test "a jump is aimed again, but only at a speech" {
  var editor = editor_of(sample())
  expect editor.press("{down.repeat(3)}e{down}\r").contains("A jump has to go to a speech.")
  editor.press("{down}\r")
  expect editor.app.talk.line(4).target() == 3 and editor.app.cursor == 3
}

test "a branch is deleted, unless a jump goes into it" {
  var editor = editor_of(sample())
  editor.press("{down.repeat(8)}j{up.repeat(3)}\rg")
  expect editor.press("d").contains("The jump #10 goes there.")
  expect editor.press("{up.repeat(5)}d").contains("Deleted 10 lines.")
  expect editor.press("u").contains("Find him.")
}

test "edits are undone and redone, until there's a new one" {
  expect shape_after("{down}JJuuu") == shape(sample())
  expect shape_after("{down}JJuuU") == shape_after("{down}J")
  expect shape_after("{down}Ju<U") == shape_after("{down}<")
}

test "a key that has nothing to do says so, and Delete and Ctrl-S work as d and w do"
    with scenarios {
  on_machine(() => {
    editor = open_tavern()
    for (keys, said) in [
      ("u", "There's nothing to undo."),
      ("U", "There's nothing to redo."),
      ("g", "That line isn't a jump."),
      ("{select(28)}{delete}", "Deleted 2 lines. Press u to undo."),
      (ctrl_s, "Saved the conversation and 3 scripts."),
    ] {
      expect message(screen_after(editor, keys)) == said
    }

    expect not has_file_with("inn/conversation.json", "Goodnight.")
  })
}
