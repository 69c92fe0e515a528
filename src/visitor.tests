// Someone who keeps files of their own in inn/scripts, and remembers whose every file there is.
// It's written from README.md's rules, and shares nothing with the code that saves.
import io
import random
import ./conversation { Conversation }
import ./outlines { outline }

// Each speaker with the start of their file's name, in the order in which they get names.
const cast: List<(Text, Text)> = [("Ann", "ann"), ("Ann 2", "ann-2"), ("Bo", "bo"), ("ann", "ann")]

const file_names: List<Text> = ["ann copy.txt", "ann-7.txt", "bo-2.txt", "cy.txt", "notes"]

pub type Visitor {
  rng: random.Rng,
  speakers: List<(Text, Text)> = [],
  own_files: Map<Text, Text> = Map(),
  // The speaker of each script that the last save wrote.
  written: Map<Text, Text> = Map(),
  // For each file, the speaker whose script it began as.
  origins: Map<Text, Text?> = Map(),
}

pub fn Visitor.new(seed: u64) -> Visitor { Visitor { rng: random.new(seed) } }

// Returns a conversation in which some of the cast have a line each.
pub fn Visitor.recast(edit self) -> Conversation {
  @speakers.clear()
  for each in cast {
    if @rng.below(3) > 0 { @speakers.push(each) }
  }

  outline(@speakers.map(((speaker, _)) => "{speaker}: I'm {speaker}.").join("\n"))
}

// Writes, copies, edits, renames or removes a few files, whether they're scripts or not.
pub fn Visitor.rummage(edit self) {
  io.make_folders("inn/scripts")
  for _ in 0..@rng.below(4) {
    to = file_names[@rng.below(file_names.size)]
    present = io.list_names("inn/scripts")
    from = @rng.choice(present) else {
      @put(to, "", origin: none)
      continue
    }

    (text, origin) = (io.read_text("inn/scripts/{from}"), copy @origins[from])
    match @rng.below(6) {
      0 => @put(to, "Casting notes.", origin: none)
      1 => @put(to, text, origin)
      2 => @put(to, text.replace("I'm", "Je suis"), origin)
      3 => @put(from, text + "Slower here.\n", origin)
      4 => @remove(from)
      else => {
        @remove(from)
        @put(to, text, origin)
      }
    }
  }
}

// A script with some version of itself put over it has been edited in place. All else is ours.
fn Visitor.put(edit self, name: Str, text: Str, origin: Text?) {
  @remove(name)
  io.save("inn/scripts/{name}", text)
  @origins[name] = origin
  if origin is none or origin != @written.get(name) { @own_files[name] = text }
}

fn Visitor.remove(edit self, name: Str) {
  io.remove("inn/scripts/{name}")
  _ = @own_files.swap_remove(name)
}

// After a save, the folder has our files as we left them, a script for each speaker under the first
// name that's free, and nothing else.
pub fn Visitor.check_save(edit self) {
  @written.clear()
  for (speaker, stem) in @speakers {
    var name = "{stem}.txt", number = 1
    while @own_files.has(name) or @written.has(name) {
      number += 1
      name = "{stem}-{number}.txt"
    }

    @written[name] = speaker
    @origins[name] = speaker
  }

  expect io.list_names("inn/scripts") == (@own_files.keys() + @written.keys()).sorted()
  for name, text in @own_files { expect io.read_text("inn/scripts/{name}") == text }
  for row, (name, speaker) in @written.map((name, speaker) => (name, speaker)) {
    expect io.read_text("inn/scripts/{name}").lines().last_items(3)
      == ["This file is rewritten at each save.", "", "#{row + 1} I'm {speaker}."]
  }
}
