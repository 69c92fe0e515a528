# Parley

Parley is a terminal editor for a game character's branching conversation. You write the
conversation as an outline of speeches and replies, with jumps between branches, and yes-or-no flags
that the replies set or require.

Moving one branch can strand a quest, trap the player in a loop, or let them mention a name that
they haven't heard. So after each edit, Parley explores every way that the conversation can go,
lists what's wrong, and lets you play the route to each problem. It saves the conversation for your
game's engine, and a script for each speaker's actor or translator.

## Getting started
### Find a problem in the example
Build Parley, and open a copy of the example tavern in a window of at least 80 by 24:

    stet build
    cp -r examples/tavern tmp/tavern
    tmp/main tmp/tavern

The outline is at the top of the screen, and its problems are below it. There are none yet.

1. Press Down seven times to select #8, "Is it about Morwen?". Then press `<` twice, which moves it
   out among the first replies. The player can now ask about Morwen before hearing of her, and the
   list says so:

       ▸ new Mentions Morwen too soon #8 Player: Is it about Morwen?
         new Mentions Morwen too soon #18 Player: Did Morwen go to the mill?
       The player can get to #8 before any line reveals Morwen.
       Choose: "Is it about Morwen?"

2. Press Enter to play the route to that problem. A ★ marks the reply to choose, and Enter says it.
3. Press Esc to go back to the outline, and `u` twice to undo the moves. The problems are gone.
4. Press `w` to save, and `q` to quit. The scripts are now in `tmp/tavern/scripts`.

There's a second example in `examples/quest`, where the player leaves the tavern, finds Morwen and
comes back. If you press `v` there to allow only one visit, both finding her and telling Marta
become unreachable.

### Write your own
To start a new conversation, name a folder that doesn't exist yet:

    tmp/main tmp/mine

1. Press `s` to write a speech. Type `Ann`, press Tab, type `Tam has left.` and press Enter.
2. Press `r` to write a reply to it, and type `Who is Tam?`. Press Tab four times to get to
   Mentions, type `Tam` and press Enter. The list says that this mentions Tam too soon, since Parley
   goes by the topics that you tag, and doesn't search a line's words.
3. Press Up, and `e` to edit the speech. Press Tab to get to Reveals, type `Tam` and press Enter.
   The problem is gone.
4. Press `p` to play the conversation, Esc to come back, and `w` to save.

The rest of this page is for reference. It covers the [keys](#keys), [how a conversation
plays](#how-a-conversation-plays), [its problems](#problems), [the playtest](#the-playtest), [what's
saved](#whats-saved), [what's proved](#whats-proved), [what's only tested](#whats-only-tested) and
[where the code is](#where-the-code-is).

## Keys
| Keys | What they do |
|-|-|
| arrows | Select a line, fold it, unfold it |
| `s` `r` `j` | Add a speech, a reply or a jump inside the line. `S` and `R` add one after it |
| `E` `v` | Add an event, switch between one visit and many |
| `e` `d` `g` | Edit the line or aim the jump, delete the branch, go to the jump's target. Delete works as `d` does |
| `m` | Pick the branch up, to put it anywhere. `K` `J` `<` `>` move it up, down, out and in |
| `u` `U` | Undo, redo |
| `n`, Tab, Enter | Go to the next problem, go to the list of them, play the route to one |
| `p` `P` | Play from the start, play from the selected line or event |
| `w` `?` `q` | Save, show help, quit. Ctrl-S saves too |
| Page Up, Page Down | While playing, scroll through what's been said |
| `m`, while playing | Show the next page of flags, if they don't all fit |

## How a conversation plays
After a line, the lines nested in it are read from the top, as far as the first speech or jump. The
player chooses among the replies on the way whose requirements are met. If there are none, that
speech or jump comes next. The outermost lines open the conversation by the same rule, and a speech
or reply with nothing nested in it is an ending.

A reply can *require* and *set* flags, written as `paid, !rude`. Every flag starts as no. A speech
or a reply can *reveal* topics, and *mention* those that the player should know already.

A space inside a flag's name is usually a forgotten comma, so the form refuses it, unless the
conversation already has a flag of just that spelling. A file may have such flags, and a topic may
have spaces.

### Events and visits
An *event* is something that may happen away from the conversation, such as finding Morwen. It can
require and set flags and reveal topics, as a reply can. Events are numbered from the same count as
lines, and stay below them all, in order of number. You can edit and delete one, but not move it,
jump to it or put anything inside it. With one selected, `S` and `R` add a line above the events.

A conversation has one *visit*, or many if the outline's title says so. Switching is an edit, which
is undone and saved like any other.
- Before a visit, including the first, events may happen in any order and any number of times, each
  only when its requirements are met. None has to happen.
- A visit opens from the outermost lines, and no event happens during it.
- With many visits, the player may come back after any ending, as often as they like. They keep
  their flags and the topics that they've heard. With one visit, nothing happens after the ending.

## Problems
| Problem | Meaning |
|-|-|
| Unreachable | No visit gets to the line, or the event can never happen. A line's route goes to the one that it's nested in |
| Endless loop | From here, no choices get to an ending of this visit |
| Mentions a topic too soon | Some route gets here without passing a line or an event that reveals the topic |
| Dead end | The player has to reply, but every reply is locked |

Dead ends and loops are judged within a visit. Coming back isn't a loop, and no event frees a player
who can't leave. If a loop's only way out is a dead end, just the dead end is listed. If an
unreachable reply or event requires flags to be yes that nothing sets to yes, its explanation names
them.

A problem's choices give the replies, the events and each return, in order, as in
`"Goodnight." → event #32 "Finds Morwen" → visit 2`. An explanation or a list of choices that's too
long for the panel is cut off there. Enter plays all of the route, and explains it at the end.

### The limit
Each flag that a reply or an event requires can double the work, so the exploration stops after a
million combinations, or `--limit N`. It then says so, lists the problems that it's sure of, and
calls nothing unreachable. That one limit covers all the visits and events. A flag that nothing
requires, as yes or as no, isn't part of a combination, though the playtest sets and shows it.

The limit counts combinations, and not their size, so hundreds of flags can take much time and
memory before it's reached.

## The playtest
Before each visit, the playtest offers the events that can happen and the start of the visit, and
shows the other events as locked. With no events, the first visit starts by itself.

### The screen
In a window of 80 by 21 or more, what's been said has at least three rows, and every open choice can
be taken. If room is short, the locked choices give way first, and then the flags. After that the
open choices scroll in fewer rows, and last a very long explanation is cut off.

The flags are at the bottom, in up to four rows, with a `!` before each that's no. If they don't
fit, the screen says so, and `m` goes round their pages without changing anything in the play.

A locked reply or event may be cut short at the window's edge, or left out of the playtest. At most
seven are shown, and those left out are counted. The outline has them all in full.

### Playing from a line
`P` plays a shortest route to the selected line or event, through events and visits if need be, in
the conversation as it is now, saved or not. The line is marked ▸, unless it's a jump, and play goes
on to the next choice or ending. Backspace takes choices back, and then ★ shows the way again and
`f` skips to the line. Esc selects the line if play got to it, and otherwise the last line or event.

If there's no route, you stay in the outline, and a message says so. The search has the same limit
as the exploration, and if that stops it first, the message says that instead.

## What's saved
`w` writes `conversation.json` in the folder, and a script for each speaker and the player in
`scripts/`, such as `scripts/marta.txt`. A script has that speaker's lines, with their numbers and
cues. An event isn't spoken, so it's in no script. `conversation.json` has to be an ordinary file,
and the editor won't open it if it's a link. The folder itself may be reached through one. If the
file is read-only, it opens with no warning, and a save that fails says so.

### The conversation's file
A game's engine reads `conversation.json`. Its `lines` are the outline's rows, in order:

    {"next_id":3,"many_visits":true,"lines":[
      {"id":1,"depth":0,"content":{"type":"speech","speaker":"Marta","text":"Hello.","reveals":[],"mentions":[]}},
      {"id":2,"depth":0,"content":{"type":"event","text":"Finds Morwen","requires":{"hired":true},"sets":{"found":true},"reveals":[]}}
    ]}

- An event is a row whose `type` is `event`. Events come last, at depth 0, in order of `id`. They
  aren't outermost lines, so an engine has to leave them out when it opens a visit.
- `many_visits` is `true` if the player may come back, and is left out for one visit.

Numbers only go up, so you can file recordings and translations by them. Deleting a line or undoing
its adding doesn't free its number, redo brings it back under its own, and after a save they stay
used when the folder is opened again. The limit is that the count is kept in `conversation.json`. If
you swap that file by hand, for an older copy or for rescued work, the numbers follow the file
that's opened, and one that you saved in the other can go to a different line.

### Rescued work
If Ctrl-C or a signal ends the editor, unsaved changes go to `unsaved-1.json` in the folder. If that
can't be written, the conversation is printed on the terminal for you to copy. A line that's still
in the form isn't kept.

Whenever the folder opens with files named `unsaved-`, a number and `.json`, a message names the
first three and counts the rest, until your first key. To go on with one, quit and rename it to
`conversation.json`. Opening and saving leave them alone, so remove those that you don't want.

### Scripts and your own files
A save rewrites the editor's scripts, even if you've edited them, and removes those of speakers who
no longer have a line. A copy of a script, or a renamed one, is your file, and is left alone. If a
file of yours has the name that a script would get, the script takes the next free one, such as
`bard-2.txt`, and the save's message gives it. It goes back to its usual name once that's free.

Speakers such as "Marta" and "(Marta)" have the same usual name, `marta.txt`. One who still has a
line never loses their script's name to another, so the newcomer takes the next free one. That
save's message gives it, and "Save and quit" stays open to show it.

The editor lists the scripts that it wrote in `parley-scripts.json`, so keep that with the folder.
**A file is the editor's only if its name is in that list, and its first two rows are still the ones
written there.** That rule has limits:
- If you change those two rows, the script becomes your file, and is kept.
- If you put a copy of a script back over it with those rows intact, even a translation, that looks
  like an edit in place, and it's rewritten. So is any file that replaces a script during a save.

Scripts aren't saved through a link that leads out of the folder. If `scripts` is one, a save writes
the conversation but no scripts, and says so.

### Older folders
- A folder that an earlier version saved still opens. A version of Parley that has no events or
  visits refuses a file that uses either.
- A folder may have no `parley-scripts.json`. The list is then taken to be the names that the
  speakers in `conversation.json`, before the save, would get in an empty folder. Any other script
  is kept.

## What's proved
`stet prove` proves these for every conversation, in calls that return. They don't rule out a crash.

**Edits** (src/conversation.stet and src/app.stet)
- No edit leaves a jump without the speech that it goes to. A move keeps every line's number and
  content, including each jump's target.
- A moved branch keeps its shape. It lands just before, just after or last inside the line that it's
  put by, and so does a new line.
- Moving, adding, rewriting and deleting leave the other lines as they were, in order and depth.
- A new line gets the next number, which is above every line's. No edit, undo or redo lowers that
  count, so while the editor is open, a new line never gets a used number.
- Events stay outermost and below all the lines, in order of number. None is moved, and a new one
  goes last. Switching is the only edit that changes the visits, and it changes nothing else.
- An edit that's refused changes nothing.
- The form refuses a flag with a space in its name, unless that's on its list of flags already in
  use (src/form.stet).

**Play** (the rules in "How a conversation plays", as src/rules.stet states them)
- No event happens during a visit, and no line is said outside one. A visit is only left at an
  ending, and only if there are many.
- A flag changes only by a reply or an event that sets it, so leaving and coming back changes none.
- Play only forks at a choice of replies, or between events and the start of a visit.

**Problems** (src/problems.stet), by those rules, over any number of visits and events
- A line or an event is called unreachable only after a complete exploration, and then exactly if no
  route gets to it. It's listed, unless the line that it's nested in is unreachable too.
- Each problem's route can be played, and ends at the problem: in the dead end, in the loop, or at
  the mention with its topic still unheard. For an unreachable line or event, it ends where that
  would have come next.
- A complete exploration misses no dead end and no early mention.
- After one, a player who can get to neither an ending nor a dead end can always play on to a line
  where a loop is listed.
- If a complete exploration finds nothing, every line can be said, every event can happen, no
  mention comes too soon, and a player can still get to an ending of their visit whatever they've
  chosen.
- For "Nothing sets … to yes", it finds just the flags that the reply or event requires to be yes,
  and that no reply or event sets to yes (src/findings.stet).
- An edit clears the list of problems (src/app.stet).
- The form of the conversation that's made for a search has no flag which nothing requires
  (src/game.stet).

**`P`** (src/directions.stet and src/app/playing.stet)
- A route that its search finds can be played, by those rules, and ends at the line or event that
  was asked for. If the search finds that it can't be reached, no route gets to it.
- Opening that playtest, and leaving it, change no line or problem, nor what can be undone or
  redone.

**Saving** (src/saving.stet, src/storage.stet and src/script_names.stet)
- A save doesn't count your work as saved if writing the conversation failed.
- Each speaker who has a line, including the player, is given one file name that no other is given.
  It's never a name that was found to belong to another who still has a line.

## What's only tested
`stet test --scripts` tests these, and nothing proves them.

**The screen**
- Each key does the right thing, and each answer is shown as it was found. That includes the wording
  of messages, and all of the playtest.
- The terminal's mode is put back on leaving.

**Edits**
- Undo and redo bring back the right version.
- A saved number stays used when the folder is opened again.
- The form accepts what it should, and its list of flags already in use is right.

**Problems**
- An exploration that's within the limit does complete.
- A problem is listed once, by a shortest route, and a loop is listed at its topmost line.
- The list that's shown is for the latest edit, and the right problems are marked "new".
- Adding flags that nothing requires changes no problem, route or count, here or in `P`.

**`P`**
- A search that's within the limit gives an answer, and its route is a shortest one.
- The answer is for the selected line after the latest edit, and the playtest follows the route.
- The saved file is left alone.

**Saving**
- A conversation opens as it was saved, with its events and visits, including through crashes and
  disk faults. A `conversation.json` that's a link is refused.
- Unsaved work and outside changes are kept. Rescued work is pointed out and left alone, in randomly
  filled folders.
- Each line is in its speaker's script once, in random conversations whose speakers' names clash,
  and no event is in a script.
- The list and the files are read rightly to find whose each script's name is, including after a
  crash.
- A save leaves your files alone, through random copies, renames and edits of scripts.

## Where the code is
Parley is written in Stet, and NOTES.md has the rules that must always hold.

| In src/ | What's there |
|-|-|
| `conversation`, `line` | The outline, and the edits that can be made to it |
| `rules`, `game` | How a conversation plays, as the claims state it and as the program runs it |
| `exploration`, `problems`, `directions`, `background` | The searches for problems and routes |
| `app` and `app/` | The editor's state, and what the user can do to it |
| `view`, each `_view`, and `play_layout` | The screens and their keys |
| `saving`, `rescue`, `storage`, `shelf`, `script_names`, `scripts` | The files in the folder |
| `tests/` | Tests of the whole editor, with a file for each subject. A module's own are beside it |
| `test_helpers/` | Keys, screens, sample conversations and slow models for the tests |

`test/run.stet` types into the built program, on the largest conversations.
