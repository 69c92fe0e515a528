// Someone who keeps files of their own in inn/scripts, and remembers whose every file there is.
// It's written from README.md's rules, and shares nothing with the code that saves.
import io
import random
import ../conversation { Conversation }
import ./outlines { outline }

// Each speaker with the start of their file's name, in the order in which newcomers get names.
const cast: List<(Text, Text)> = [
  ("(Ann)", "ann"),
  ("Ann", "ann"),
  ("Ann 2", "ann-2"),
  ("Bo", "bo"),
  ("ann", "ann"),
]

const file_names: List<Text> = [
  "ann.txt", "ann-2.txt", "ann-3.txt", "ann-2-2.txt", "bo.txt", "ann copy.txt", "ann-7.txt",
  "bo-2.txt", "cy.txt", "notes",
]

pub type Visitor {
  rng: random.Rng,
  speakers: Map<Text, Text> = Map(),
  own_files: Map<Text, Text> = Map(),
  // The speaker of each script that the last save wrote.
  written: Map<Text, Text> = Map(),
  // For each file, the speaker whose script it began as.
  origins: Map<Text, Text?> = Map(),
}

pub fn Visitor.new(seed: u64) -> Visitor { Visitor { rng: random.new(seed) } }

// Returns a conversation in which some of the cast have a line each.
pub fn Visitor.recast(edit self) -> Conversation {
  @speakers.clear()
  for (speaker, stem) in cast {
    if @rng.below(3) > 0 { @speakers[speaker] = stem }
  }

  outline(@speakers.map((speaker, _) => "{speaker}: I'm {speaker}.").join("\n"))
}

// Writes, copies, edits, renames or removes a few files, whether they're scripts or not.
pub fn Visitor.rummage(edit self) {
  io.make_folders("inn/scripts")
  for _ in 0..@rng.below(4) {
    to = file_names[@rng.below(file_names.size)]
    present = io.list_names("inn/scripts")
    from = @rng.choice(present) else {
      @put(to, "", origin: none)
      continue
    }

    (text, origin) = (io.read_text("inn/scripts/{from}"), copy @origins[from])
    match @rng.below(6) {
      0 => @put(to, "Casting notes.", origin: none)
      1 => @put(to, text, origin)
      2 => @put(to, text.replace("I'm", "Je suis"), origin)
      3 => @put(from, text + "Slower here.\n", origin)
      4 => @remove(from)
      else => {
        @remove(from)
        @put(to, text, origin)
      }
    }
  }
}

// A script with some version of itself put over it has been edited in place. All else is ours.
fn Visitor.put(edit self, name: Str, text: Str, origin: Text?) {
  @remove(name)
  io.save("inn/scripts/{name}", text)
  @origins[name] = origin
  if origin is none or origin != @written.get(name) { @own_files[name] = text }
}

fn Visitor.remove(edit self, name: Str) {
  io.remove("inn/scripts/{name}")
  _ = @own_files.swap_remove(name)
  _ = @origins.swap_remove(name)
}

// Names each speaker's script, starting with those who've had one longest.
fn Visitor.name_scripts(self) -> Map<Text, Text> {
  staying = @written.filter((_, speaker) => @speakers.has(speaker))
  var named = Map<Text, Text>()
  for speaker in Set.of(staying.values() + @speakers.keys()) {
    stem = @speakers[speaker]
    had = staying.keys().filter(name => staying[name] == speaker)
    wishes = [usual_name(stem)] + had + List.filled_by(20, at => "{stem}-{at + 2}.txt")
    free = wishes.filter(name => {
      not @own_files.has(name) and not named.has(name) and (had.has(name) or not staying.has(name))
    })

    named[free[0]] = speaker
  }

  named
}

fn usual_name(stem: Str) -> Text { "{stem}.txt" }

// After a save, the folder has our files as we left them, a script for each speaker, and nothing
// else. The message gives a script's name if that isn't its usual one, and either the script has
// just taken it or the usual one is ours. The editor only stays open for the first reason.
pub fn Visitor.check_save(edit self, message: Str, stays_open: Bool) {
  // Whatever the rule for names, nobody finds another's lines under the name that was theirs.
  for name, speaker in @written {
    if @speakers.has(speaker) and not @own_files.has(name) and io.exists("inn/scripts/{name}") {
      expect io.read_text("inn/scripts/{name}").ends_with(" I'm {speaker}.\n")
    }
  }

  named = @name_scripts()
  expect message.starts_with("Saved the conversation and {named.size} script")
  expect io.list_names("inn/scripts") == (@own_files.keys() + named.keys()).sorted()
  for name, text in @own_files { expect io.read_text("inn/scripts/{name}") == text }

  var has_news = false
  for name, speaker in named {
    row = @speakers.keys().find(speaker) else panic("they have a line")
    expect io.read_text("inn/scripts/{name}").lines().last_items(3)
      == ["This file is rewritten at each save.", "", "#{row + 1} I'm {speaker}."]

    usual = usual_name(@speakers[speaker])
    is_news = name != usual and not (@written.get(name) == speaker and @origins.has(name))
    expect message.contains(" {name}") == (is_news or @own_files.has(usual))
    if is_news { has_news = true }
    @origins[name] = speaker
  }

  expect stays_open == has_news
  @origins.retain((name, _) => named.has(name) or @own_files.has(name))
  @written = named
}
