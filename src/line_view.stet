// How a line looks, on any screen.
import extra/term_ui as ui
import extra/tui { Run, Style }
import ./conversation { Conversation }
import ./line { Line }
import ./wording

pub const muted = Style { dim: true }

// Draws a line's number, in a column that's wide enough for any of them.
pub fn number(talk: Conversation, line: Line) {
  ui.label("#{line.id}".pad_start(max("#{talk.next_id}".size, 3)), style: muted)
}

pub fn runs(talk: Conversation, line: Line) -> List<Run> {
  words: List<Run> = match line.content {
    :speech(speech) => [
      Run { text: "{speech.speaker}: ", style: Style { bold: true } },
      Run { text: speech.text },
    ]
    :reply(reply) => [Run { text: "> {reply.text}", style: Style { color: :cyan } }]
    :jump(_) => [Run { text: wording.quote(talk, line), style: Style { color: :magenta } }]
    :event(_) => [Run { text: "◆ {wording.quote(talk, line)}", style: Style { color: :green } }]
  }

  words + wording.tags(line).map(tag => Run { text: " [{tag}]", style: Style { color: :yellow } })
}

pub fn plain(talk: Conversation, line: Line) -> Text {
  runs(talk, line).map(run => run.text).join("")
}
