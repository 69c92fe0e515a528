// Types into the built program, PROGRAM, on a terminal of its own, and checks what it draws.
import exec
import io
import net
import settings
import tasks
import extra/tui

// A script can't import the tests' helpers, so it names its own keys.
const up = "\x1b[A"
const end = "\x1b[F"
const escape = "\x1b"

// Plays the program's output on `screen`, which is a terminal emulator, until that shows `text`.
fn wait_for(terminal: net.Conn, edit screen: tui.Pane, text: Str) {
  while not screen.frame(0).text().contains(text) {
    output = tasks.limit_waits(60s, () => terminal.next()) catch _ { none }
    _ = screen.push(output else panic("it didn't show {text}, but {screen.frame(0).text()}"))
  }
}

// Opens the folder "inn", and at each step types the keys and waits for the text. Then it saves and
// quits.
fn drive(steps: [(Str, Str)]) {
  program = settings.program("PROGRAM") else panic("PROGRAM isn't set")
  options = exec.Start {
    input: :terminal,
    output: :terminal,
    rows: 24,
    columns: 80,
    input_permit: exec.any_input(),
  }

  :started(child) = exec.start("{program} inn", options) else panic("it didn't start")
  terminal = Exec.stream(child, :input) else panic("it has no terminal")
  var screen = tui.Pane.new(80, 24, 0)
  wait_for(terminal, edit screen, "Outline")
  for (keys, expected) in steps {
    terminal.add(keys.bytes)
    wait_for(terminal, edit screen, expected)
  }

  terminal.add("wq".bytes)

  // Read to the end, since it can't end while the terminal's buffer is full.
  while tasks.limit_waits(60s, () => terminal.next()) is not none {}
  if not exec.wait_for_end(child) is :exited(0) { panic("it didn't end cleanly") }
}

// Saves a speech with so many branches, each of which sets one of the flags and jumps back to it.
// A reply on the way requires that flag, unless they're all idle. Each event clears one.
fn save_hub(branches: Int, flags: Int, events: Int = 0, are_idle: Bool = false) {
  var contents: List<(Int, Text)> = [(0, `"type":"speech","speaker":"Ann","text":"Well?"`)]
  for branch in 0..branches {
    flag = "\{\"f{branch % flags}\":true}"
    requires = if are_idle { "" } else { `,"requires":` + flag }
    contents.push((1, `"type":"reply","text":"Ask.","sets":` + flag))
    contents.push((2, `"type":"speech","speaker":"Bo","text":"So.","reveals":["news"]`))
    contents.push((3, `"type":"reply","text":"Oh.","mentions":["news"]` + requires))
    contents.push((4, `"type":"jump","target":1`))
  }

  contents.push((1, `"type":"reply","text":"Goodbye."`))
  for event in 0..events {
    contents.push((0, `"type":"event","text":"Rain.","sets":{"f` + "{event % flags}" + `":false}`))
  }

  var rows = List<Text>()
  for row, (depth, content) in contents {
    rows.push("\{\"id\":{row + 1},\"depth\":{depth},\"content\":\{{content}}}")
  }

  io.save("inn/conversation.json", "\{\"next_id\":{rows.size + 1},\"lines\":[{rows.join(",")}]}")
}

fn main() {
  drive([
    ("sAnn\tHello.\rrWho's Tam?\t\t\t\tTam\r", "Mentions Tam too soon"),
    ("\r", "★ 1"),
    (escape, "Outline"),
  ])
  if not io.read_text("inn/scripts/ann.txt").contains("#1 Hello.") { panic("Ann has no script") }

  // This has 10,000 lines. The move takes away the only way out.
  save_hub(branches: 2500, flags: 6)
  drive([("", "None found"), ("{end}<", "Endless loop"), ("P", "#10002 can't be reached.")])

  // Nothing requires these flags, so they add no combinations.
  save_hub(branches: 2500, flags: 2500, are_idle: true)
  drive([("", "None found"), ("{end}{up}{up}P", "▸ #10000"), (escape, "Outline")])

  // These flags have more combinations than the limit. Editing and quitting don't wait for them.
  save_hub(branches: 40, flags: 40)
  drive([("", "Stopped after"), ("e!\r", "Well?!")])

  // Nor does a near route, or giving up a search that only the limit ends.
  drive([
    ("{end}P", "▸ #162"),
    (escape, "Outline"),
    ("RNo.\tnever\rP", "The search stopped before it found #163."),
    ("e!\rPv", "many visits"),
  ])

  // This has 10,000 lines and 2,500 events, and is given many visits.
  save_hub(branches: 2500, flags: 6, events: 2500)
  drive([
    ("", "None found"),
    ("vESnow.\tnever\r", "Nothing sets never"),
    ("\r", "Before visit 1"),
    (escape, "Outline"),
    ("{up}P", "▸ #12502"),
    (escape, "Outline"),
    ("{end}P", "#12503 can't be reached."),
  ])
}
