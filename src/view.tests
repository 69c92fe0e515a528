import ./conversation { Conversation }
import ./test_helpers/outlines { Sketch, extended, sketched }
import ./test_helpers/sessions { editor_of }

test "no keys break the outline or the screen" (
  sketches: List<Sketch>,
  picks: List<u8>,
  size: (u8, u8),
  seed: u64?,
) {
  plain = sketched(sketches.first_items(12))
  var editor = editor_of(if seed is some(given) { extended(plain, given) } else { plain })
  editor.session.resize((Int(size.0), Int(size.1)))
  editor.press("")
  for pick in picks.first_items(60) {
    events = editor.session.active_events()
    editor.session.send_event(events[pick % events.size])
    editor.press("")
    talk = editor.app.talk.value
    expect Conversation.of(talk.lines, talk.next_id, talk.has_many_visits) == talk
    expect editor.app.cursor < max(talk.lines.size, 1)
  }
}
