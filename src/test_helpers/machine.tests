// Runs the real main on a simulated machine, where waiting takes no time. The editor's folder is
// inn. A test that uses these has to say `with scenarios`.
import extra/tui
import server/scenarios {
  HostProcess, becomes_true, main_host, read_file, start_command, write_file,
}
import ../main
import ./examples

pub fn on_machine(files: [(Str, [u8])] = [], scene: fn()) {
  scenarios.run(main.main, autostart: false, files: files, scene)
}

pub fn screen_of(editor: HostProcess) -> Text {
  var pane = tui.Pane.new(80, 24, 0)
  _ = pane.push(editor.terminal_output().bytes)
  pane.frame(0).text()
}

// Types the keys, and waits for the screen to show the text.
pub fn press(editor: HostProcess, keys: Str, expected: Str) {
  editor.type_text(keys)
  expect becomes_true(5s, () => screen_of(editor).contains(expected))
}

// Types the keys, and returns the screen once it has settled.
pub fn screen_after(editor: HostProcess, keys: Str) -> Text {
  editor.type_text(keys)
  scenarios.wait(5s)
  screen_of(editor)
}

pub fn exit_after(editor: HostProcess, keys: Str) -> Int? {
  editor.type_text(keys)
  editor.wait_for_exit(10s)
}

pub fn open() -> HostProcess {
  editor = start_command("inn", has_terminal: true)
  press(editor, "", "Outline")
  editor
}

pub fn open_tavern() -> HostProcess {
  write_file("inn/conversation.json", examples.tavern)
  open()
}

pub fn open_quest(command: Str = "inn") -> HostProcess {
  write_file("inn/conversation.json", examples.quest)
  editor = start_command(command, has_terminal: true)
  expect screen_after(editor, "").contains("many visits")
  editor
}

pub fn has_file_with(path: Str, text: Str) -> Bool {
  read_file(path) is some(held) and held.contains(text)
}

pub fn script(name: Str) -> Text {
  read_file("inn/scripts/{name}") else panic("{name} is missing")
}

pub fn files_in_scripts() -> List<Text> {
  main_host()
    .edit_disk(disk => disk.files.keys())
    .filter_map(path => path.strip_prefix("inn/scripts/").map(name => "{name}"))
    .sorted()
}
