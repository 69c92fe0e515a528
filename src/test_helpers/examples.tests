// The saved conversations in examples/.

pub const tavern: [u8] = embed "../../examples/tavern/conversation.json"
pub const quest: [u8] = embed "../../examples/quest/conversation.json"
