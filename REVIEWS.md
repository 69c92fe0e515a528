# Reviews
Each is of the program as it was at the commit that it names. The bug in each has since been fixed,
as have the first's point 4, and the second's points 1 and 3.

## 2027-01-09, at d586bf6
One small bug. I saw no wrong route, no crash, and no lost work beyond the limits that README.md
gives.

### Bug: a new dead end isn't marked "new" if its line already has one
Open a folder with this `conversation.json`:

    {"next_id":4,"lines":[
      {"id":1,"depth":0,"content":{"type":"reply","text":"Hello","requires":{"a":true}}},
      {"id":2,"depth":1,"content":{"type":"reply","text":"Bye"}},
      {"id":3,"depth":0,"content":{"type":"event","text":"Rain","sets":{"a":true}}}
    ]}

It has one problem, a dead end as the visit opens, which is listed at #1. Make #2 require `b`, by
Down, `e`, Tab, `b` and Enter. That adds a dead end after "Hello", and makes #2 unreachable.
- **Right:** "Problems: 3, 2 new", with the added dead end marked. NOTES.md lists the two dead ends
  apart, and says that a problem is marked "new" if the list before didn't have it.
- **Seen:** "Problems: 3, 1 new". Both dead ends read "Dead end #1 Player: Hello" and neither is
  marked, so the edit seems to have trapped nobody. If #1 requires nothing, the same edit's dead end
  is marked.

### For the owner to decide
I saw each of these. README.md gives the first three as limits.
1. A script that's translated in place is overwritten at the next `w`, with no warning and no copy.
2. If `conversation.json` is replaced while the editor is open, as by a teammate's version that adds
   #33, the editor gives #33 to its own next line too. The save keeps theirs as `replaced-1.json`
   and says so, but doesn't mention the number. Recordings filed under it would be mixed up.
3. A line that's still in the form is lost at Ctrl-C, SIGTERM or SIGHUP.
4. The playtest's flags have one row, and no key shows the rest. At 80 columns, with `paid_for_ale`,
   `hired_by_marta`, `insulted_the_bard`, `knows_about_mill`, `has_lantern` and `found_morwen`, the
   row ends at `!has_…`. So after `P`, you can't read the last two.
5. If `scripts` is a link to a folder elsewhere, such as the game's, a save writes no scripts. It
   says so, but gives the reason as "access is denied", and doesn't mention the link.
6. A loop whose only way out is a dead end isn't listed, though no choices get to an ending from it.
   The dead end is listed, so the conversation doesn't pass as sound.

### Tried, in the built program on a terminal
- 300 drawn conversations with jumps, flags, topics, events and visits, against a separate model.
  The problems matched. So did `P` on all 2,822 rows: the route, its length, the ▸, the flags,
  "can't be reached", and taking everything back and pressing `f`.
- `P` straight after an edit, an undo and a redo, at limits of 0 to 3, and with a resize, a click,
  Ctrl-C or a signal during a long search.
- 90 runs of 900 random keys and clicks, in windows down to 2 by 2. Each saved and opened again,
  with every spoken line in the scripts once.
- Files that are cut short, empty, replaced or removed while open, or reached by a link. Two editors
  at once, a project inside another's `scripts/`, and pipes and dangling links with scripts' names.
- Speakers whose names clash, aren't Latin or are 300 letters long, and a paste of 21,000 letters.
- 20,000 nested lines, which open, play and save at once. The slowest exploration took 6 s, for a
  menu of 1,000 topics and 8 flags.

## 2027-01-09, at 364f280
A second look, where the first review didn't. One more small bug, and no wrong answer, crash or lost
work. The code hasn't changed, so the bug above is still open.

### Bug: at a large menu, the playtest shows nothing of what's been said
Make a `conversation.json` with this Python. It's a speech with 7 open replies and 8 locked ones.

    import json
    locks = ["knows_about_mill", "hired_by_marta", "has_lantern", "found_morwen"]
    rows = [{"type": "speech", "speaker": "Marta", "text": "What will it be?"}]
    rows += [{"type": "reply", "text": f"Open {n}"} for n in range(7)]
    rows += [{"type": "reply", "text": f"Locked {n}", "requires": dict.fromkeys(locks, True)}
             for n in range(8)]
    lines = [{"id": n + 1, "depth": min(n, 1), "content": row} for n, row in enumerate(rows)]
    print(json.dumps({"next_id": 17, "lines": lines}))

Open it in a window of 80 by 24, and press Enter to play the route to the first problem.
- **Right:** "▸ #1 Marta: What will it be?" is above the replies. NOTES.md says that any playtest
  shows the latest line, and README.md that Page Up and Page Down scroll through what's been said.
- **Seen:** the Playtest panel is two borders with no row between them, and no paging shows Marta's
  line. The locked replies keep eight rows. If they require just `paid`, the panel has one row. In a
  window of 80 by 21, it has none even after a plain `p`.

### For the owner to decide
1. Flags that nothing requires still use up the limit. Add 13 events to the quest, each setting a
   flag of its own, and the exploration stops short. With 16, `P` on #31 finds no route, though the
   route needs none of them. Both say that they stopped.
2. The playtest shows only seven locked replies, and cuts each at the window's edge, where its
   requirements are. No key shows the rest.
3. A new speaker can take another's file name, and the save doesn't say so. In the tavern, add a
   speech by "(Marta)" and save. `marta.txt` now has just that line, and Marta's are in
   `marta-2.txt`.
4. The limit counts combinations, and not their size. A menu of 1,000 replies that unlock one
   another in turn, each with its own flag and topic, plus 8 that can each be asked once, took 57 s
   and 2.4 GB to reach it. With 200 such replies and 10 to ask once, it took 5 s and 0.6 GB.

### Tried, in the built program on a terminal
- 9,000 drawn edits, moves, undos and redos of the quest, against a separate model. At all 360
  saves, the file and its `next_id` matched, and so did each script's lines and cues.
- Right-to-left, Chinese, emoji and invisible characters, typed, pasted and edited again. All were
  saved unchanged. A paste in the outline does nothing, and nor does a click outside the form.
- Ctrl-Z with unsaved work, followed by `fg`, `kill`, `exit` or closing the window. Also SIGQUIT,
  closing the window with SIGHUP ignored, and a limit on file size. The work was kept or printed.
- A folder that's moved and replaced while open. A second editor can then open the new one, but each
  save keeps the other's version and says so.
- Files with a byte-order mark, Windows line endings, repeated or misplaced fields, Latin-1 text and
  the largest `next_id`. Odd file names beside them, and many ways to write the folder and `--limit`.
- Paging through long speeches, and 41 quick edits during a long exploration.
