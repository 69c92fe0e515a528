# Parley

A terminal editor for a game character's branching conversation. After each edit it explores every
combination of line and flags that can occur, lists what's wrong, and lets you play the route to
each problem.

    stet build
    cp -r examples/tavern tmp/tavern
    tmp/main tmp/tavern      # a folder that's missing starts a new conversation

Go down to #8, "Is it about Morwen?", and press `<` twice. The player can now ask about Morwen
before hearing of her. Enter plays the route there, Esc comes back, and `u` undoes a move.

| Keys | |
|-|-|
| arrows | Select a line, fold it, unfold it |
| `s` `r` `j` | Add a speech, a reply or a jump inside the line. `S` and `R` add one after it |
| `e` `d` `g` | Edit the line or aim the jump, delete the branch, go to the jump's target |
| `m` | Pick the branch up, to put it anywhere. `K` `J` `<` `>` move it up, down, out and in |
| `u` `U` | Undo, redo |
| `n`, Tab, Enter | Go to the next problem, go to the list of them, play the route to one |
| `p` `w` `?` `q` | Play from the start, save, show help, quit |
| Page Up, Page Down | While playing, scroll through what's been said |

## How a conversation plays
After a line, the lines nested in it are read from the top, as far as the first speech or jump. The
player chooses among the replies on the way whose requirements are met. If there are none, that
speech or jump comes next. The outermost lines open the conversation by the same rule, and a speech
or reply with nothing nested in it is an ending.

A reply can *require* and *set* flags, written as `paid, !rude`. Every flag starts as no. A speech
or a reply can *reveal* topics, and *mention* those that the player should know already.

A space inside a flag's name is usually a forgotten comma, so the form refuses it, unless the
conversation already has a flag of just that spelling. A file may have such flags, and a topic may
have spaces.

| Problem | Meaning |
|-|-|
| Unreachable | No choices get to the line. Its route goes to the line that it's nested in |
| Endless loop | From here, no choices get to an ending |
| Mentions a topic too soon | Some route gets here without passing a line that reveals the topic |
| Dead end | The player has to reply, but every reply is locked |

A list of choices that's too long for the panel is cut off there. Enter plays all of it.

Each flag can double the work, so the exploration stops after a million combinations, or
`--limit N`. It then says so, lists the problems that it's sure of, and calls no line unreachable.

## What's saved
`w` writes `conversation.json` in the folder, and a script for each speaker and the player in
`scripts/`, such as `scripts/marta.txt`. A script has that speaker's lines, with their numbers and
cues. `conversation.json` has to be an ordinary file, and the editor won't open it if it's a link.
The folder itself may be reached through one.

Numbers only go up, so you can file recordings and translations by them. Deleting a line or undoing
its adding doesn't free its number, redo brings it back under its own, and after a save they stay
used when the folder is opened again. The limit is that the count is kept in `conversation.json`. If
you swap that file by hand, for an older copy or for rescued work, the numbers follow the file
that's opened, and one that you saved in the other can go to a different line.

If Ctrl-C or a signal ends the editor, unsaved changes go to `unsaved-1.json` in the folder. If that
can't be written, the conversation is printed on the terminal for you to copy. A line that's still
in the form isn't kept.

Whenever the folder opens with files named `unsaved-`, a number and `.json`, a message names the
first three and counts the rest, until your first key. To go on with one, quit and rename it to
`conversation.json`. Opening and saving leave them alone, so remove those that you don't want.

A save rewrites the editor's scripts, even if you've edited them, and removes those of speakers who
no longer have a line. A copy of a script, or a renamed one, is your file, and is left alone. If a
file of yours has the name that a script would get, the script takes the next free one, such as
`bard-2.txt`, and the save's message gives it. It goes back to its usual name once that's free.

The editor lists the scripts that it wrote in `parley-scripts.json`, so keep that with the folder.
**A file is the editor's only if its name is in that list, and its first two rows are still the ones
written there.** That rule has limits:
- If you change those two rows, the script becomes your file, and is kept.
- If you put a copy of a script back over it with those rows intact, even a translation, that looks
  like an edit in place, and it's rewritten. So is any file that replaces a script during a save.
- In a folder with no list, such as one saved by an earlier version, the list is taken to be the
  usual names for the speakers in `conversation.json` before the save. Any other script is kept.

## What's proved, and what's tested
The proofs cover every conversation, in calls that return. They don't rule out a crash.

Proved of edits (src/conversation.stet):
- No edit leaves a jump without the speech that it goes to. A move keeps every line's number and
  content, including each jump's target.
- A moved branch keeps its shape. It lands just before, just after or last inside the line that it's
  put by, and so does a new line.
- Moving, adding, rewriting and deleting leave the other lines as they were, in order and depth.
- A new line gets the next number, which is above every line's. No edit, undo or redo lowers that
  count (src/app.stet), so while the editor is open, a new line never gets a used number.
- An edit that's refused changes nothing.

That the keys ask for the right edit is only tested. So is that undo and redo bring back the right
lines, and that a saved number stays used when the folder is opened again.

Proved of the form (src/form.stet): a reply that it accepts has no flag with a space in its name,
other than those that it was given as known. It's only tested that those are the conversation's
flags, and that the form accepts what it should.

Proved of problems (`check` in src/problems.stet), by the rules in "How a conversation plays", which
src/rules.stet states on the outline itself:
- A line is called unreachable only after a complete exploration, and then exactly if no route gets
  to it. It's listed, unless the line that it's nested in is unreachable too.
- Each problem's route can be played, and play only forks at a choice of replies. The route ends in
  that dead end, at that mention with the topic unheard, at a point from which no choices ever
  finish, or at the line that the unreachable one is nested in.
- A complete exploration misses no dead end and no early mention. A player who's caught in a loop
  can always play on to a line where one is listed.
- If a complete exploration finds nothing, every line can be said, no mention comes too soon, and a
  player can still get to an ending whatever they've chosen so far.

It's only tested that an exploration within the limit does complete, that a problem is listed once
and by a shortest route, and that a loop is listed at its topmost line. The screens, the wording of a
problem's choices and the playtest are only tested too. An edit is proved to drop the report before
it, but that the next one shown is for the latest edit is only tested.

Proved of saving (src/main.stet, src/storage.stet and src/scripts.stet):
- A save doesn't count your work as saved if writing the conversation failed.
- Each speaker who has a line, including the player, is given one file name that no other is given.

The rest of saving is only tested: that a conversation opens as it was saved, including through
crashes and disk faults, that unsaved work and outside changes are kept, and that each line is in
its speaker's script once, on drawn conversations whose speakers' names clash. That a save leaves
your files alone is tested against random copies, renames and edits of scripts. That rescued work is
pointed out and left alone is tested on drawn folders. That a link is refused, and that the
terminal's mode is put back, are tested too.
