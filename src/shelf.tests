import file_details
import file_trees
import random
import system { FakeDisk }
import ./line { Words }
import ./test_helpers/outlines { outline, reworded, sample, shuffled, tangled }

with Fs, Disk, FileInfo, FileControl = FakeDisk.new()

fn names() -> List<Text> { io.list_names("inn/scripts") }

// The names of the scripts that the user's files kept from their usual ones.
fn displaced(choices: [Choice]) -> List<Text> {
  choices.filter(choice => choice.reason is :users_file).map(choice => choice.script.file_name)
}

// Writes a script as the versions that kept no list did.
fn write_old(name: Str, speaker: Str) {
  io.make_folders("inn/scripts")
  io.save(
    "inn/scripts/{name}",
    "Parley script for {speaker}\nThis file is rewritten at each save.\n\n#1 Old.\n",
  )
}

test "the script of a speaker who has gone is removed, and other files are left" {
  io.make_folders("inn/scripts/takes.txt")
  io.save("inn/scripts/casting.txt", "Marta is to be played by Jo.")
  expect save("inn", sample(), Conversation.new()).size == 3
  expect save("inn", outline("Tam: Hello."), sample()).size == 1
  expect names() == ["casting.txt", "takes.txt", "tam.txt"]
}

test "a copy stays even under the name that its script once had" {
  _ = save("inn", outline("Bo: Hi."), Conversation.new())
  io.copy_file("inn/scripts/bo.txt", "inn/scripts/bo-take1.txt")
  _ = save("inn", outline("Ann: Hi."), outline("Bo: Hi."))
  io.rename("inn/scripts/bo-take1.txt", "inn/scripts/bo.txt")
  _ = save("inn", outline("Ann: Hi."), outline("Ann: Hi."))
  expect names() == ["ann.txt", "bo.txt"]
}

test "a script is still the editor's with Windows line endings and a byte-order mark" {
  _ = save("inn", outline("Bo: Hi."), Conversation.new())
  text = io.read_text("inn/scripts/bo.txt")
  io.save("inn/scripts/bo.txt", "\u{feff}" + text.replace("\n", "\r\n"))
  _ = save("inn", outline("Ann: Hi."), outline("Bo: Hi."))
  expect names() == ["ann.txt"]
}

test "a folder from before the list keeps one set of scripts, and the copies in it" {
  for (name, speaker) in [("ann.txt", "Ann"), ("ann-2.txt", "ann"), ("bo.txt", "Bo")] {
    write_old(name, speaker)
  }

  write_old("bo-2.txt", "Bo")
  write_old("ann-french.txt", "Ann (French)")
  _ = save("inn", outline("Ann: New.\nann: Newer."), outline("Ann: Old.\nann: Old.\nBo: Old."))
  expect names() == ["ann-2.txt", "ann-french.txt", "ann.txt", "bo-2.txt"]
  expect io.read_text("inn/scripts/ann-2.txt").ends_with("#2 Newer.\n")
}

test "a list that's damaged, or is some other file, is left alone" {
  io.make_folders("inn")
  text = each("", "shopping", `{"scripts":[],"notes":"mine"}`)
  io.save("inn/parley-scripts.json", text)
  expect save("inn", sample(), sample()) fails DamagedList {}
  expect io.read_text("inn/parley-scripts.json") == text and names().is_empty()
}

type Obstacle = folder | link_to_script | broken_link | unreadable | other_case

test "a script steps aside for anything that has its name" {
  write_old("take1.txt", "Bo")
  match each(Obstacle.all) {
    :folder => io.make_folders("inn/scripts/bo.txt")
    :link_to_script => file_details.make_symlink("take1.txt", "inn/scripts/bo.txt")
    :broken_link => file_details.make_symlink("nowhere.txt", "inn/scripts/bo.txt")
    :unreadable => {
      write_old("bo.txt", "Bo")
      file_details.chmod("inn/scripts/bo.txt", 0)
    }
    :other_case => {
      Fs.ignores_case = true
      write_old("Bo.txt", "Bo")
    }
  }

  talk = outline("Bo: Hi.")
  for _ in 0..2 {
    expect displaced(save("inn", talk, talk)) == ["bo-2.txt"] and names().size == 3
  }

  expect io.read_text("inn/scripts/take1.txt").ends_with("#1 Old.\n")
}

test "a save that's cut short anywhere loses no file of the user's, and leaves no stray script" {
  (before, after) = (outline("ann: A.\nBo: B.\nCy: C."), outline("ANN: A.\nAnn: B.\nBo: C."))
  io.make_folders("inn/scripts")
  io.save("inn/scripts/bo.txt", "Casting.")
  _ = save("inn", before, Conversation.new())
  io.copy_file("inn/scripts/cy.txt", "inn/scripts/ann-2.txt")
  copied = io.read("inn/scripts/ann-2.txt")

  // This gives ann.txt to another speaker, adds ann-3.txt, rewrites bo-2.txt and removes cy.txt.
  changes = each(0..=40)
  Disk.power_loss_after = changes
  _ = save("inn", after, before) catch _ { expect changes < 40 }
  Disk.restart(each(0..4))

  // The power cut can leave io.save's hidden draft of a file behind.
  _ = save("inn", outline("Di: D."), after)
  expect names().filter(name => not file_trees.is_unfinished(name))
    == ["ann-2.txt", "bo.txt", "di.txt"]
  expect io.read("inn/scripts/ann-2.txt") == copied
    and io.read_text("inn/scripts/bo.txt") == "Casting."
}

// The speaker whose script a file is.
fn speaker_in(name: Str) -> Text {
  io.read_text("inn/scripts/{name}").lines()[0].trim_prefix("Parley script for ")
}

test "a script's name stays its speaker's while the file is away, or is the user's for a time" {
  (alone, both) = (outline("Bo: B."), outline("Bo: B.\n(Bo): B."))
  _ = save("inn", alone, Conversation.new())
  if each(true, false) {
    io.save("inn/scripts/bo.txt", "Casting.")
    expect displaced(save("inn", both, alone)) == ["bo-2.txt", "bo-3.txt"]
  }

  io.remove("inn/scripts/bo.txt")
  _ = save("inn", both, both)
  expect speaker_in("bo.txt") == "Bo" and names().size == 2
}

test "a speaker in the file that was opened has their usual name, even before any script is saved" {
  _ = save("inn", outline("Bo: B.\n(Bo): B."), outline("Bo: B."))
  expect speaker_in("bo.txt") == "Bo" and speaker_in("bo-2.txt") == "(Bo)"
}

test "a list that was edited by hand can't give a script an odd name" {
  io.make_folders("inn/scripts")
  io.save("inn/scripts/bo.txt", "Casting.")
  odd = Script { file_name: each("", "../bo-3.txt", "notes", "bo-/.txt"), speaker: "Bo" }
  io.save("inn/parley-scripts.json", json.encode(Written { scripts: [odd] }))
  expect displaced(save("inn", outline("Bo: B."), outline("Bo: B."))) == ["bo-2.txt"]
}

test "a save that's cut short anywhere costs no speaker their script's name" {
  first = outline("Ann?: A.\nBo: B.")
  second = outline("Ann?: A.\nAnn: A.\nBo: B.")
  third = outline("Ann: A.\nBo: B.\n(Bo): B.")
  _ = save("inn", first, Conversation.new())
  _ = save("inn", second, first)

  // This moves Ann from ann-2.txt to ann.txt, and adds bo-2.txt.
  changes = each(0..=40)
  Disk.power_loss_after = changes
  _ = save("inn", third, second) catch _ { expect changes < 40 }
  Disk.restart(each(0..4))

  _ = save("inn", outline("Ann: A.\n(Ann): A.\nBo: B.\n(Bo): B.\n((Bo)): B."), third)
  expect speaker_in("ann.txt") == "Ann" and speaker_in("bo.txt") == "Bo"
  expect names().count(name => not file_trees.is_unfinished(name)) == 5
}

// Within each group, the speakers' file names clash, or one's name is the next free one of another.
const clashes: List<List<Words>> = [
  ["Ann", "ann", "ANN!", "Ann 2", "ann-2"],
  ["Player", "player", "Player 2", "../Player"],
  ["???", "…", "Speaker"],
  ["Zo\u{eb}", "Zoe\u{308}", "ZO\u{cb}"],
  ["é".repeat(200), "é".repeat(200) + " the Elder"],
]

// Lines often have the same words, and some look like other rows of a script.
const sayings: List<Words> = [
  "Yes.",
  "No.",
  "#1 Yes.",
  "Parley script for Ann",
  "after #2 Ann: No.",
]

// The rows that each speaker's script should have for their lines.
fn spoken_rows(talk: Conversation) -> Map<Text, List<Text>> {
  var rows = Map<Text, List<Text>>()
  for each in talk.lines {
    match each.content {
      :speech(speech) => rows.get_or_insert(speech.speaker, []).push("#{each.id} {speech.text}")
      :reply(reply) => rows.get_or_insert("Player", []).push("#{each.id} {reply.text}")
      :jump(_) | :event(_) => {}
    }
  }

  rows
}

// The same, as an actor would read them from the folder. A script's first row says whose it is.
fn shelved_rows() -> Map<Text, List<Text>> {
  var rows = Map<Text, List<Text>>()
  for name in names() {
    text = io.read_text("inn/scripts/{name}")
    speaker = text.lines()[0].strip_prefix("Parley script for ") else continue
    expect not rows.has(speaker)
    rows[speaker] = text.lines().filter(row => row.starts_with("#")).map(row => "{row}")
  }

  rows
}

test "after a save, each line is in its speaker's script once, however their names clash" (
  seed: u64,
) {
  var rng = random.new(seed), previous = Conversation.new()
  Fs.ignores_case = rng.below(2) == 0
  mine = ["ann.txt", "player.txt", "speaker-2.txt"].filter(_ => rng.below(2) == 0)
  io.make_folders("inn/scripts")
  for name in mine { io.save("inn/scripts/{name}", "Casting.") }

  // From one save to the next, speakers come and go, and take over the files of those who've gone.
  speakers = clashes[rng.below(clashes.size)] + clashes[rng.below(clashes.size)]
  for _ in 0..3 {
    talk =
      reworded(shuffled(tangled(u64(rng.below(1 << 30))), edit rng), speakers, sayings, edit rng)
    count = save("inn", talk, previous).size
    expect shelved_rows() == spoken_rows(talk)
    expect count == spoken_rows(talk).size and names().size == count + mine.size
    expect mine.all(name => io.read_text("inn/scripts/{name}") == "Casting.")
    previous = talk
  }
}

test "replies share a script with a speaker called Player, but not with one called player" {
  _ = save("inn", outline("player: Hm.\n  > Hm.\n    Player: Hm.\n  > Hm."), Conversation.new())
  expect names() == ["player-2.txt", "player.txt"]
  expect shelved_rows()["Player"] == ["#2 Hm.", "#3 Hm.", "#4 Hm."]
  expect shelved_rows()["player"] == ["#1 Hm."]
}
