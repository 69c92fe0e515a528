// The saved conversations in examples/.
import io
import system { FakeDisk }
import ../conversation { Conversation }
import ../storage
import ./outlines

pub const tavern: [u8] = embed "../../examples/tavern/conversation.json"
pub const quest: [u8] = embed "../../examples/quest/conversation.json"

// The quest, with 16 more events that each set a flag which nothing requires.
pub fn quest_with_deeds() -> Conversation {
  var talk = with Fs, Disk, FileInfo, FileControl = FakeDisk.new() {
    io.save("conversation.json", quest)
    storage.load(".")
  }

  for n in 1..=16 {
    _ = talk.add(none, outlines.content("* Deed {n} | sets deed{n}"))
  }

  talk
}
