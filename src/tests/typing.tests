// Typing a line or an event in the form.
import server/scenarios { becomes_true, read_file_bytes, write_file }
import ../conversation { Conversation }
import ../line
import ../test_helpers/examples
import ../test_helpers/keys { alt, ctrl_a, ctrl_c, ctrl_z, down, end, escape, next_field, up }
import ../test_helpers/machine {
  exit_after, has_file_with, on_machine, open, open_tavern, press, screen_of,
}
import ../test_helpers/outlines { sample }
import ../test_helpers/sessions { editor_of }

test "a line is edited, and Esc leaves it as it was" {
  var editor = editor_of(sample())
  expect editor.press("e Speak up.\r").contains("#1 Marta: What will it be? Speak up.")
  expect not editor.press("e Oops{escape}").contains("Oops")
}

test "a mistake keeps the form open, with what was typed" {
  var editor = editor_of(sample())
  screen = editor.press("rHello.\ta, !a\r")
  expect screen.contains("a can't be both yes and no.") and screen.contains("Hello.")
  expect editor.app.talk.value == sample()
}

test "Alt-D in the form deletes a word, and not the branch" with scenarios {
  on_machine(() => {
    editor = open_tavern()
    press(editor, "e Twice.", "Mind the step. Twice.")
    editor.type_text("{ctrl_a}{alt}d")  // Ctrl-A goes to the start.
    press(editor, "Back\r", "#1 Marta: Back to the Drowned Rat. Mind the step. Twice.")
    expect screen_of(editor).contains("#2 · Marta: What will it be?")
  })
}

// What a terminal sends for the keys that aren't Esc, Enter, Ctrl-C or Ctrl-Z.
fn other_keys() -> List<Text> {
  left_out = "{escape}\r{ctrl_c}{ctrl_z}"
  bytes = List.filled_by(127, at => u8(at + 1)).filter(byte => not left_out.has(byte))
  sequences = ["A", "B", "C", "D", "H", "F", "Z", "3~", "5~", "6~", "1;3C", "1;3D", "1;5D"]
  bytes.map(byte => "{Char(byte)}") + sequences.map(code => "{escape}[{code}") + ["é"]
}

test "only Esc and Enter close the form, so no other key can act on the outline" with scenarios {
  set_time_limit(120s)
  modifier: Str = each("", alt)
  on_machine(() => {
    editor = open_tavern()
    press(editor, "e", "Edit speech")
    for key in other_keys() {
      editor.type_text("{modifier}{key}")
      scenarios.wait(2s)
      shown = screen_of(editor)
      expect shown.contains("Edit speech") and not shown.contains("(not saved)")
    }

    editor.type_text(escape)
    expect becomes_true(5s, () => not screen_of(editor).contains("Edit speech"))
    expect exit_after(editor, "q") == 0
  })
}

const edit_goodnight = "{end}{up}e"

test "flags with no comma between them keep the form open, and change nothing" with scenarios {
  (fields, typed) = each((1, "!rude !hired"), (2, "paid rude"))
  on_machine(() => {
    editor = open_tavern()
    keys = "{edit_goodnight}{next_field.repeat(fields)}{typed}\r"
    press(editor, keys, "Put commas between flags. \"{typed}\" has a space in it.")
    shown = screen_of(editor)
    expect shown.contains("Edit reply") and shown.count(typed) == 2
    editor.type_text(escape)
    scenarios.wait(1s)
    expect exit_after(editor, "wq") == 0
      and read_file_bytes("inn/conversation.json") == examples.tavern
  })
}

test "spaces around a flag are dropped, and a topic may have one" with scenarios {
  on_machine(() => {
    fields = ["! rude , !hired", "", "old mill"].map(typed => "{next_field}{typed}").join("")
    expect exit_after(open_tavern(), "{edit_goodnight}{fields}\rwq") == 0
    expect has_file_with(
      "inn/conversation.json",
      `"Goodnight.","requires":{"rude":false,"hired":false},"sets":{},"reveals":["old mill"]`,
    )
  })
}

test "a flag with a space that the file already has can still be used, but no other"
    with scenarios {
  on_machine(() => {
    sets = `"sets":{"paid":true,"met Marta":true}`
    write_file(
      "inn/conversation.json",
      examples.tavern.utf8_lossy().replace(`"sets":{"paid":true}`, sets),
    )
    editor = open()
    press(editor, "", "None found")
    press(editor, "{down}{down}e Please.\rw", "Saved the conversation")
    press(editor, "RWho are you?\t!met Marta\rw", "[requires !met Marta]")
    press(editor, "RHello, Pip.\tmet Pip\r", `"met Pip" has a space in it.`)
    expect has_file_with("inn/conversation.json", `Please.","requires":{"paid":false},` + sets)
    expect has_file_with("inn/conversation.json", `"requires":{"met Marta":false}`)
  })
}

test "a flag with a space is known even if only an event has it" {
  event = line.Event { text: "Meets her", sets: Map.of_pairs([("met Marta", true)]) }
  var talk = Conversation.new()
  _ = talk.add(none, :event(event))
  var editor = editor_of(talk)
  expect editor.press("EWaves\tmet Marta\r").contains("[requires met Marta]")
  expect editor.press("EBows\tmet Pip\r").contains("Put commas between flags.")
}
