# Reviews

## 2027-01-09, at d586bf6
One small bug. I saw no wrong route, no crash, and no lost work beyond the limits that README.md
gives.

### Bug: a new dead end isn't marked "new" if its line already has one
Open a folder with this `conversation.json`:

    {"next_id":4,"lines":[
      {"id":1,"depth":0,"content":{"type":"reply","text":"Hello","requires":{"a":true}}},
      {"id":2,"depth":1,"content":{"type":"reply","text":"Bye"}},
      {"id":3,"depth":0,"content":{"type":"event","text":"Rain","sets":{"a":true}}}
    ]}

It has one problem, a dead end as the visit opens, which is listed at #1. Make #2 require `b`, by
Down, `e`, Tab, `b` and Enter. That adds a dead end after "Hello", and makes #2 unreachable.
- **Right:** "Problems: 3, 2 new", with the added dead end marked. NOTES.md lists the two dead ends
  apart, and says that a problem is marked "new" if the list before didn't have it.
- **Seen:** "Problems: 3, 1 new". Both dead ends read "Dead end #1 Player: Hello" and neither is
  marked, so the edit seems to have trapped nobody. If #1 requires nothing, the same edit's dead end
  is marked.

### For the owner to decide
I saw each of these. README.md gives the first three as limits.
1. A script that's translated in place is overwritten at the next `w`, with no warning and no copy.
2. If `conversation.json` is replaced while the editor is open, as by a teammate's version that adds
   #33, the editor gives #33 to its own next line too. The save keeps theirs as `replaced-1.json`
   and says so, but doesn't mention the number. Recordings filed under it would be mixed up.
3. A line that's still in the form is lost at Ctrl-C, SIGTERM or SIGHUP.
4. The playtest's flags have one row, and no key shows the rest. At 80 columns, with `paid_for_ale`,
   `hired_by_marta`, `insulted_the_bard`, `knows_about_mill`, `has_lantern` and `found_morwen`, the
   row ends at `!has_…`. So after `P`, you can't read the last two.
5. If `scripts` is a link to a folder elsewhere, such as the game's, a save writes no scripts. It
   says so, but gives the reason as "access is denied", and doesn't mention the link.
6. A loop whose only way out is a dead end isn't listed, though no choices get to an ending from it.
   The dead end is listed, so the conversation doesn't pass as sound.

### Tried, in the built program on a terminal
- 300 drawn conversations with jumps, flags, topics, events and visits, against a separate model.
  The problems matched. So did `P` on all 2,822 rows: the route, its length, the ▸, the flags,
  "can't be reached", and taking everything back and pressing `f`.
- `P` straight after an edit, an undo and a redo, at limits of 0 to 3, and with a resize, a click,
  Ctrl-C or a signal during a long search.
- 90 runs of 900 random keys and clicks, in windows down to 2 by 2. Each saved and opened again,
  with every spoken line in the scripts once.
- Files that are cut short, empty, replaced or removed while open, or reached by a link. Two editors
  at once, a project inside another's `scripts/`, and pipes and dangling links with scripts' names.
- Speakers whose names clash, aren't Latin or are 300 letters long, and a paste of 21,000 letters.
- 20,000 nested lines, which open, play and save at once. The slowest exploration took 6 s, for a
  menu of 1,000 topics and 8 flags.
