// What the playtest shows when there's too much: paging, large menus and many flags.
import random
import server/scenarios
import ../conversation { Conversation }
import ../step { Step }
import ../storage
import ../test_helpers/examples
import ../test_helpers/keys { backspace, down, end, escape, home, page_down, page_up, select, up }
import ../test_helpers/machine { on_machine, open, screen_after }
import ../test_helpers/outlines { with_many_visits }
import ../test_helpers/screens { footer, panels, prose, transcript, without_spaces }
import ../test_helpers/sessions { Editor, editor_of }

test "a problem's line can be paged back to while replies are on offer" {
  story = List.filled_by(20, at => "{"  ".repeat(at + 1)}A: And so on.").join("\n")
  var editor =
    editor_of(outlines.outline("A: Tam did it. | mentions Tam\n{story}\n{"  ".repeat(21)}> Oh."))
  editor.press("")
  expect not editor.press("\r").contains("Tam did it.")
  expect editor.press(page_up).contains("▸  #1 A: Tam did it.")
  expect not editor.press(page_down).contains("Tam did it.")
}

// Scenes of a few speeches and a menu, whose first reply goes on. No spoken word comes twice.
fn long_story(edit rng: random.Rng) -> Conversation {
  var written = "", depth = 0
  for _ in 0..4 {
    for _ in 0..=rng.below(8) {
      words = List.filled_by(1 + rng.below(30), at => "w{depth}-{at}.")
      written.add("{"  ".repeat(depth)}A: {words.join(" ")}\n")
      depth += 1
    }

    for _ in 0..rng.below(9) { written.add("{"  ".repeat(depth)}> No. | requires never\n") }
    written.add("{"  ".repeat(depth)}> w{depth}.\n")
    depth += 1
  }

  outlines.outline(written)
}

fn Editor.spoken_words(self) -> List<Text> {
  :playing(now) = @app.mode else panic("it isn't playing")
  now.play.rows().flat_map(row => match @app.talk.lines[row].content {
    :speech(speech) => speech.text.words().map(word => "{word}")
    :reply(reply) => [reply.text]
    :jump(_) | :event(_) => []
  })
}

// Presses the key until the screen stops changing, and returns all that was shown.
fn Editor.page_through(edit self, key: Str) -> Text {
  var screens = Set.of([@press("")])
  while screens.add(@press(key)) {}
  screens.keys().join("\n")
}

test "the playtest shows the latest word after each step, and paging shows every other" (
  seed: u64,
) {
  var rng = random.new(seed)
  var editor = editor_of(long_story(edit rng))
  editor.session.resize((80, 20 + rng.below(10)))
  for step in ["p", "1", "1", backspace, "1", "1", "1"] {
    screen = editor.press(step)
    words = editor.spoken_words()
    expect screen.contains(words[words.size - 1])

    // The next step is taken from the top, or from the end.
    for key in [page_up, page_down].first_items(1 + rng.below(2)) {
      shown = editor.page_through(key)
      expect words.all(word => shown.contains(word))
    }
  }
}

// How many locked choices are shown, and how many more are counted.
fn locked_counts(screen: Str) -> (Int, Int) {
  more = screen.cut_text("│  and ").1?.cut(' ').0.to_int()
  (screen.count("│  locked: "), more else 0)
}

fn expect_said(screen: Str, last_word: Str) {
  said = transcript(screen)
  expect said.size >= 3 and said.join("").contains(last_word)
}

test "a large menu leaves three rows for what's been said" {
  locks = "knows_about_mill hired_by_marta has_lantern found_morwen"
  open = List.filled_by(7, at => "  > Open {at + 1}\n").join("")
  locked = "  > Locked | requires {locks}\n".repeat(8)
  var editor = editor_of(outlines.outline("Marta: What will it be?\n{open}{locked}"))
  editor.session.resize((80, each(24, 21)))
  editor.press("")

  screen = editor.press(each("\r", "p"))
  said = transcript(screen)
  expect said.size >= 3 and said.join("").contains("#1 Marta: What will it be?")
  (shown, counted) = locked_counts(screen)
  expect shown + counted == 8 and screen.contains("7 > Open 7")
  expect editor.press("7").contains("#8 > Open 7")
}

// The flags from one number to another, as in "!flag10 !flag11".
fn numbered_flags(first: Int, last: Int, sign: Str = "") -> Text {
  List.filled_by(last - first + 1, at => "{sign}flag{first + at}").join(" ")
}

test "the locked choices and the flags give way before the open choices or the explanation" {
  locked = "  > Locked | requires knows_about_mill hired_by_marta has_lantern found_morwen"
  replies = "  > Open\n".repeat(7) + "{locked}\n".repeat(7) + locked
  var editor = editor_of(outlines.outline("A: Well?\n{replies} | sets {numbered_flags(10, 69)}"))
  editor.session.resize((80, 21))
  editor.press("")
  screen = editor.press("\r")
  rows = screen.lines()
  expect transcript(screen).size == 3 and rows[5].starts_with("▸ Unreachable.")
  expect rows[8].contains("You") and rows[9..16].all(row => row.contains("> Open"))
  expect prose(rows[16]) == "and 8 more, all locked"
  expect footer(screen).size == 2
  expect footer(screen)[1].trim() == "Page 1 of 7 of the flags. m shows the next."
}

fn filler(max_words: Int, edit rng: random.Rng) -> Text { " on".repeat(rng.below(max_words)) }

// A speech and then a menu, in which anything may run over many rows. That includes the explanation
// of a locked choice, which names its flags. The menu is of replies, or of the events after a
// visit.
fn crowded(open: Int, locked: Int, flags: [Text], edit rng: random.Rng) -> Conversation {
  has_events = rng.below(3) == 0
  (mark, max_words) = (if has_events { "*" } else { "  >" }, [1, 40, 300][rng.below(3)])
  var written = "A: So{filler(200, edit rng)} said.\n"
  for at in 0..open {
    written.add("{mark} Open{at}{filler(max_words, edit rng)} took{at}.\n")
  }

  written.add("{mark} Locked | requires {flags.join(" ")}\n".repeat(locked))
  talk = outlines.outline(written)
  if has_events { with_many_visits(talk) } else { talk }
}

fn drawn_flags(edit rng: random.Rng) -> List<Text> {
  count = 1 + rng.below([3, 12, 60][rng.below(3)])
  List.filled_by(count, at => "f{at}_{"x".repeat(rng.below(20))}")
}

// Plays a crowded conversation as far as its menu, in any of the three ways.
fn Editor.play_to_menu(edit self, edit rng: random.Rng) {
  @resize_at_random(edit rng)
  @press("")
  @press(if @app.problem_count() > 0 { ["p", "P", "\r"][rng.below(3)] } else { "P" })
  while @app.mode is :playing(now) and now.play.rows().is_empty() { @press("{end}\r") }
}

fn Editor.resize_at_random(edit self, edit rng: random.Rng) {
  @session.resize((80 + rng.below(2) * rng.below(60), 21 + rng.below(2) * rng.below(16)))
}

test "at 80 by 21 or more, what's been said keeps three rows, and every open choice can be taken" (
  seed: u64,
) {
  set_time_limit(120s)
  var rng = random.new(seed)
  (open, locked) = (rng.below(13), rng.below(13))
  var editor = editor_of(crowded(open, locked, drawn_flags(edit rng), edit rng))
  editor.play_to_menu(edit rng)
  for _ in 0..2 {
    screen = editor.press("")
    expect_said(screen, "said.")
    (shown, counted) = locked_counts(screen)
    expect shown + counted == locked and screen.contains("escape outline")

    // No open choice gives way while more than the one row is left for the locked.
    menu = screen.lines().filter(row => row.starts_with("│"))[transcript(screen).size..]
    if shown > 0 and locked > 1 { expect menu.size - shown - min(counted, 1) >= min(open, 7) }
    editor.resize_at_random(edit rng)
  }

  for at in 0..open {
    expect editor.press("{home}{down.repeat(at)}").contains("Open{at} ")
    expect_said(editor.press("\r"), "took{at}.")
    expect_said(editor.press(backspace), "said.")
  }

  // The end stays in view after a step or a page back to it, whatever happens to the window.
  for keys in ["", "{page_up}{page_down}{page_down}"] {
    editor.press(keys)
    editor.resize_at_random(edit rng)
    expect_said(editor.press(""), "said.")
  }
}

fn flags_on(screen: Str) -> List<Str> { footer(screen).flat_map(row => row.words().list())[1..] }

test "six long flags can all be read" {
  names = "paid_for_ale hired_by_marta insulted_the_bard knows_about_mill has_lantern found_morwen"
  var editor = editor_of(outlines.outline("A: Well?\n  > Yes. | sets {names}"))
  expect flags_on(editor.press("p")).join(" ") == "!" + names.replace(" ", " !")
  expect flags_on(editor.press("1")).join(" ") == names
}

test "twenty flags can all be read after P, at 80 by 21" {
  var editor = editor_of(examples.quest_with_deeds())
  editor.session.resize((80, 21))
  screen = editor.press("{select(31)}P")
  deeds = List.filled_by(16, at => "!deed{at + 1}").join(" ")
  expect flags_on(screen).join(" ") == "paid hired !rude found {deeds}"
  expect_said(screen, "▸ #31 Marta: Bless you.")
}

test "m goes round the pages of flags, and each playtest starts at the first" {
  var editor = editor_of(outlines.outline("A: Well?\n  > Yes. | sets {numbered_flags(10, 69)}"))
  first = "Flags: {numbered_flags(10, 38, "!")} Page 1"
  second = "{numbered_flags(39, 68, "!")} Page 2"
  for (keys, page) in [
    ("p", first),
    ("m", second),
    ("m", "!flag69 Page 3"),
    ("m", first),
    ("m", second),
    ("{escape}p", first),
  ] {
    shown = footer(editor.press(keys))
    expect shown.size == 4
      and prose(shown.join(" ")) == "{page} of 3 of the flags. m shows the next."
  }
}

test "a playtest starts at the first page of flags, even if Esc and p arrive together"
    with scenarios {
  talk = outlines.outline("A: Well?\n  > Yes. | sets {numbered_flags(10, 69)}")
  on_machine(files: [("inn/conversation.json", storage.encode(talk))], () => {
    editor = open()
    expect screen_after(editor, "pm").contains("Page 2 of 3")

    // A plain Esc just before p would be read as Alt-P.
    unambiguous_escape = "{escape}[27u"
    expect screen_after(editor, "{unambiguous_escape}p").contains("Page 1 of 3")
  })
}

// Reads the flags, without their spaces, by the key that the screen names if they take one. That
// key has to leave the rest of the screen and the play as they were.
fn Editor.read_flags(edit self) -> Text {
  (first, before) = (@press(""), @playtest())
  var screen = first, pages = List<Text>()
  loop {
    rows = footer(screen)
    has_key = rows.last()?.contains("m shows the next") == true
    pages.push(without_spaces(rows[..rows.size - if has_key { 1 } else { 0 }]))
    if has_key { screen = @press("m") }
    expect panels(screen) == panels(first) and @playtest() == before
    if screen == first { break }
  }

  // The screen may have started at any page.
  start = pages.find_where(page => page.starts_with("Flags:")) else panic("no first page")
  (pages[start..] + pages[..start]).join("")
}

// The steps so far, and the position of the selected choice.
fn Editor.playtest(self) -> (List<Step>, Size) {
  :playing(now) = @app.mode else panic("it isn't playing")
  (now.play.steps(), now.selected)
}

test "at 80 by 21 or more, every flag and its value can be read, which changes nothing" (
  seed: u64,
) {
  set_time_limit(120s)
  var rng = random.new(seed)
  odd: List<Text> = ["灯".repeat(50), "long".repeat(100), "well-met"]
  flags = drawn_flags(edit rng) + odd.filter(_ => rng.below(4) == 0)
  var talk = crowded(rng.below(13), 1 + rng.below(12), flags, edit rng)
  given = flags.filter(_ => rng.below(2) == 0)
  _ = talk.add(none, outlines.content("* Gift | sets idle {given.join(" ")}"))

  // The gift is the last choice before the visit's start.
  var editor = editor_of(talk)
  editor.resize_at_random(edit rng)
  editor.press("p")
  expect editor.read_flags() == "Flags:!{flags.join("!")}!idle"
  editor.press("{end}{up}\r{end}\r{down}{if rng.below(2) == 0 { page_up } else { "" }}")
  editor.resize_at_random(edit rng)
  values = flags.map(flag => if given.has(flag) { flag } else { "!{flag}" })
  expect editor.read_flags() == "Flags:{values.join("")}idle"
}
