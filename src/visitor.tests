// Someone who keeps files of their own in inn/scripts, and remembers whose every file there is.
// It's written from README.md's rules, and shares nothing with the code that saves.
import io
import random
import ./conversation { Conversation }
import ./outlines { outline }

// Each speaker with the start of their file's name, in the order in which they get names.
const cast: List<(Text, Text)> = [("Ann", "ann"), ("Ann 2", "ann-2"), ("Bo", "bo"), ("ann", "ann")]

const file_names: List<Text> = [
  "ann.txt", "ann-2.txt", "ann-3.txt", "ann-2-2.txt", "bo.txt", "ann copy.txt", "ann-7.txt",
  "bo-2.txt", "cy.txt", "notes",
]

pub type Visitor {
  rng: random.Rng,
  speakers: List<(Text, Text)> = [],
  own_files: Map<Text, Text> = Map(),
  // The speaker of each script that the last save wrote.
  written: Map<Text, Text> = Map(),
  // For each file, the speaker whose script it began as.
  origins: Map<Text, Text?> = Map(),
}

pub fn Visitor.new(seed: u64) -> Visitor { Visitor { rng: random.new(seed) } }

// Returns a conversation in which some of the cast have a line each.
pub fn Visitor.recast(edit self) -> Conversation {
  @speakers.clear()
  for each in cast {
    if @rng.below(3) > 0 { @speakers.push(each) }
  }

  outline(@speakers.map(((speaker, _)) => "{speaker}: I'm {speaker}.").join("\n"))
}

// Writes, copies, edits, renames or removes a few files, whether they're scripts or not.
pub fn Visitor.rummage(edit self) {
  io.make_folders("inn/scripts")
  for _ in 0..@rng.below(4) {
    to = file_names[@rng.below(file_names.size)]
    present = io.list_names("inn/scripts")
    from = @rng.choice(present) else {
      @put(to, "", origin: none)
      continue
    }

    (text, origin) = (io.read_text("inn/scripts/{from}"), copy @origins[from])
    match @rng.below(6) {
      0 => @put(to, "Casting notes.", origin: none)
      1 => @put(to, text, origin)
      2 => @put(to, text.replace("I'm", "Je suis"), origin)
      3 => @put(from, text + "Slower here.\n", origin)
      4 => @remove(from)
      else => {
        @remove(from)
        @put(to, text, origin)
      }
    }
  }
}

// A script with some version of itself put over it has been edited in place. All else is ours.
fn Visitor.put(edit self, name: Str, text: Str, origin: Text?) {
  @remove(name)
  io.save("inn/scripts/{name}", text)
  @origins[name] = origin
  if origin is none or origin != @written.get(name) { @own_files[name] = text }
}

fn Visitor.remove(edit self, name: Str) {
  io.remove("inn/scripts/{name}")
  _ = @own_files.swap_remove(name)
}

// Gives each speaker in turn the first name that's free.
fn Visitor.name_scripts(self, taken: [Text]) -> List<Text> {
  var names = List<Text>()
  for (_, stem) in @speakers {
    var name = "{stem}.txt", number = 1
    while taken.has(name) or names.has(name) {
      number += 1
      name = "{stem}-{number}.txt"
    }

    names.push(name)
  }

  names
}

// After a save, the folder has our files as we left them, a script for each speaker, and nothing
// else. The message gives the scripts that would have other names if our files weren't there.
pub fn Visitor.check_save(edit self, message: Str) {
  (names, usual_names) = (@name_scripts(@own_files.keys()), @name_scripts([]))
  expect message.starts_with("Saved the conversation and {names.size} script")
  expect io.list_names("inn/scripts") == (@own_files.keys() + names).sorted()
  for name, text in @own_files { expect io.read_text("inn/scripts/{name}") == text }

  @written.clear()
  for row, (speaker, _) in @speakers {
    name = names[row]
    expect io.read_text("inn/scripts/{name}").lines().last_items(3)
      == ["This file is rewritten at each save.", "", "#{row + 1} I'm {speaker}."]
    expect message.contains(" {name}") == (name != usual_names[row])
    @written[name] = speaker
    @origins[name] = speaker
  }
}
