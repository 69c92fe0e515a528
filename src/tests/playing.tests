// The playtest, from the start or along the route to a problem.
import random
import ../findings
import ../problems
import ../test_helpers/examples
import ../test_helpers/keys { backspace, down, escape, select, up }
import ../test_helpers/outlines { Variety, drawn, sample, shuffled }
import ../test_helpers/screens { transcript }
import ../test_helpers/sessions { Editor, choice_count, editor_of }

test "a conversation is played by numbers or by arrows, and left at the last line said" {
  var editor = editor_of(sample())
  opening = editor.press("p")
  expect opening.contains("2 > Goodbye.") and opening.contains("locked: > Any work?")
  expect editor.press("1").contains("Flags: paid")
  expect editor.press("{down}\r").contains("The conversation ends.")
  expect editor.press("{backspace}11").contains("Bard: To the mill.")
  expect editor.press(escape).contains("Outline") and editor.app.cursor == 7
}

fn Editor.flags_that_are_yes(self) -> List<Text> {
  :playing(now) = @app.mode else panic("it isn't playing")
  now.play.flags().filter(((_, is_on)) => is_on).map(((name, _)) => name)
}

test "a flag that nothing requires is still played, and counts once something requires it" {
  var editor = editor_of(examples.quest_with_deeds())
  editor.session.resize((80, 50))
  expect editor.press("p2").contains("!deed1 deed2 !deed3")
  expect editor.press(backspace).contains("!deed1 !deed2 !deed3")
  expect editor.press("{escape}{select(31)}{up}e\t, deed1\r").contains("None found")

  said = transcript(editor.press("{down}P")).join("")
  expect said.count("◆") == 2 and said.contains("#32 ◆") and said.contains("#33 ◆")
  expect editor.flags_that_are_yes() == ["paid", "hired", "found", "deed1"]
}

const angry_loop = """
  A: Well?
    > Leave. | requires !angry
    > Insult. | sets angry
      -> 1
  """

test "Enter alone plays the route to a problem" {
  var editor = editor_of(outlines.outline(angry_loop))
  editor.press("")
  expect editor.press("\r").contains("★ 2 > Insult.")
  expect editor.press("\r").contains("▸ Endless loop. From #1")
  editor.press(escape)
  expect editor.app.cursor == 0
}

test "a route can be left, rejoined and skipped along" {
  var editor = editor_of(outlines.outline(angry_loop))
  editor.press("")
  expect editor.press("\r1").contains("You've left the route")
  expect editor.press(backspace).contains("★ 2")
  expect editor.press("f").contains("▸ Endless loop.")
}

test "a route that's too long for the panel is played by Enter, past the replies that leave it" {
  var written = ""
  for step in 0..40 {
    indent = "  ".repeat(step)
    written.add("{indent}> Leave.\n{indent}> Step {step}.\n")
  }

  var editor = editor_of(outlines.outline(written + "{"  ".repeat(40)}A: Tam. | mentions Tam"))
  expect editor.press("").contains(`Choose: "Step 0." → "Step 1."`)
  for step in 0..40 { expect editor.press("\r").contains("★ 2 > Step {step}.") }
  expect editor.press("\r").contains("▸ Mentions Tam too soon.")
}

test "Enter alone gets to every problem, after branches have moved" (seed: u64) {
  var rng = random.new(seed)
  talk = shuffled(drawn(each(Variety.all), seed), edit rng)
  var editor = editor_of(talk)
  editor.press("")
  for at, problem in problems.check(talk, 1000).problems {
    (headline, id) = (findings.headline(problem.kind), talk.lines[problem.row].id)
    editor.app.select_problem(at)
    expect editor.press("").contains("▸ {headline} #{id} ")

    var screen = editor.press("\r")
    for _ in 0..choice_count(talk, problem.route) {
      expect screen.contains("to get to #{id}: {headline}.")
      screen = editor.press("\r")
    }

    expect screen.contains("▸ {headline}.")
    expect editor.app.mode is :playing(now)
      and now.play.steps()[..problem.route.size] == problem.route
    if problem.kind is :dead_end(_) { expect screen.contains("Dead end: every reply is locked.") }
    editor.press(escape)
    expect editor.app.cursor == problem.row
  }
}
