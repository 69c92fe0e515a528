# Notes

## Open questions about the spec
None.

## Rules that must always hold
Those about play hold over any number of visits and events.

1. Moving a branch never loses or changes a line, and a jump still goes to the same line, wherever I
   move either of them.
2. Events stay below all the lines, in order of number, with nothing inside them and no jump to
   them.
3. A number that I've saved is never given to another line or event, whatever I add, delete, undo,
   redo or save, and however often I open the folder again.
4. Nothing is forgotten between visits. A flag changes, or a topic is heard, only by a line in a
   visit or by an event outside one.
5. A line or an event that's called unreachable, in the problems or by `P`, really can't be reached,
   and none is called that until the search has finished.
6. If I make the choices that come with a problem, I meet that problem.
7. If the exploration finishes and finds nothing, no player can get stuck, or meet a remark about
   something that they haven't heard.
8. Flags that nothing requires never make an exploration or `P` stop short. A finished exploration
   finds the same problems as if they counted, by routes as short.
9. The route that `P` plays is one that a player could really take in the conversation as it is
   now, saved or not, and it gets to the selected line.
10. `P` isn't an edit. It changes no line, problem or file, nor what can be undone or redone.
11. At 80 by 21 or more, the playtest shows the end of what's been said unless I've paged away, in
    at least three rows, and I can take every open choice and read every flag.
12. What I saved opens again as I left it, and my work isn't thrown away unless I say so. A line
    that's still in the form at Ctrl-C or a signal is the exception.
13. If the folder holds rescued work, I'm told when it opens, and that work is left as it is.
14. After a save, every spoken line is in its speaker's script, once, and no speaker who still has a
    line has lost their script's name to another.
15. A save never changes or removes a file that the editor didn't write, other than the
    `conversation.json` that I'm saving. A script is the editor's only under the name that it gave
    it.

## Other rules that a user would notice
### Editing
- A jump goes only to a speech, and nothing is nested in a jump. A branch can't be deleted while a
  jump outside it goes into it.
- A new line goes last among those inside the selected one.
- A branch can be put before the first event, but by no other.
- Flags and topics are told apart by their exact spelling. They have no comma, and don't start with
  `!`.
- In a flag's name, any white space counts as a space, such as a tab or a no-break space. Once the
  last use of a flag with a space is gone, the form refuses it as a new one.

### Problems
- A dead end isn't an ending, so no visit follows one.
- If a visit opens with every reply locked, that's a dead end even if an event could have unlocked
  one. It's listed at the first line, apart from any dead end inside that line. Its explanation says
  "As the visit opens" only if an event or another visit comes first.
- A line that both reveals and mentions a topic still needs an earlier line to reveal it.
- Each kind of problem is listed once for a line, by a shortest route, however many sets of flags
  lead there. A loop is listed at its topmost line, and an unreachable branch at its outermost.
- A problem is marked "new" if the list before, even one that the limit cut short, had none of that
  kind and topic at that line. The two dead ends of the first line count as two kinds.
- A route's length counts each line, jump, event and start of a visit, and each time that the player
  is left to choose between an event and a visit. So do the combinations that the limit counts,
  apart from the very start.
- A reply or an event that's unreachable still counts as requiring and setting its flags. So they
  count against the limit, and aren't named as flags that nothing sets.
- A problem's choices give a reply's number too, if another in the same line has the same words.
  They leave out the start of the first visit.

### Playing from a line
- If `P` needs a long search, the outline says so and stays usable. Any key, or a click on another
  line, gives the search up, and does what it usually does.
- Play has got to the line once that's said, even by other choices than the route's. The first time
  is the one that's marked.
- `P` shows the latest line, as any playtest does, so after a long run of speeches the marked one is
  a Page Up away.

### The folder
- Only one editor can have a folder open.
- There's nothing to save whenever the lines, events and visits are as they were saved, as after
  adding a line and deleting it. A number that was used only since the last save is free at the next
  opening.
- A `conversation.json` that's damaged, or has an unknown field, is refused and left alone.
- If that file was changed while the editor was open, a save first copies it to `replaced-1.json`.
  That name and `unsaved-1.json` take the next number that's free.
- If the folder has gone, a save fails and says so. It's made again only to hold `unsaved-1.json`.
- Rescued work goes by its name alone, even if it's damaged or a folder. Its number is any digits.
  If the search for it fails, the editor says so, and still opens.

### Scripts
- Replies are in the script of "Player", along with the speeches of any speaker of that name.
- A script keeps its number until its usual name is free, even if a lower number is free first.
- If several speakers want a free name, it goes to whoever has had a script longest. Newcomers come
  last, in order of their names.
- A name stays its speaker's if the script is removed or moved away. One that a speaker leaves for
  their usual name is free from the next save on.
- A folder, a link or an unreadable file that has a script's name is the user's.
- Every save names a script that's kept from its usual name by a file of the user's. One that's kept
  from it by another script is only named as it's first written.
- "Save and quit" stays open whenever a script has just had to take another name, whatever the
  reason, but not when one goes back to its usual name.
- A `parley-scripts.json` that's damaged, or has an unknown field, is left alone. A save then writes
  the conversation but no scripts, and says so. So does a save that has to change one that's a link.
