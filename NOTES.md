# Notes

## Open questions about the spec
None.

## Rules that must always hold
1. A jump still goes to the same line, wherever I move either of them.
2. Moving a branch never loses or changes a line.
3. A line or an event that's called unreachable really can't be reached, and none is called that
   until the exploration has finished.
4. If I make the choices that come with a problem, I meet that problem.
5. If the exploration finishes and finds nothing, no player can get stuck, or meet a remark about
   something that they haven't heard.
6. What I saved opens again as I left it, and my work isn't thrown away unless I say so. A line
   that's still in the form at Ctrl-C or a signal is the exception.
7. After a save, every spoken line is in its speaker's script, once.
8. A save never changes or removes a file that the editor didn't write, other than the
   `conversation.json` that I'm saving. A script is the editor's only under the name that it gave
   it.
9. If the folder holds rescued work, I'm told when it opens, and that work is left as it is.
10. A number that I've saved is never given to another line or event, whatever I add, delete, undo,
    redo or save, and however often I open the folder again.
11. Every conversation that opened and saved before still does, with the same problems.
12. Nothing is forgotten between visits. A flag changes, or a topic is heard, only by a line in a
    visit or by an event outside one.
13. Rules 3, 4 and 5 hold over any number of visits and events.
14. A conversation with one visit and no events has the problems, playtest, saved file and scripts
    that it had before there were any, apart from explanations that name the flags that nothing
    sets, and what rules 18 to 20 change.
15. Events stay below all the lines, in order of number, with nothing inside them and no jump to
    them.
16. The route that `P` plays is one that a player could really take in the conversation as it is
    now, saved or not, and it gets to the selected line.
17. `P` isn't an edit. It changes no line, problem or file, nor what can be undone or redone.
18. Flags that nothing requires never make an exploration or `P` stop short. A finished exploration
    finds the same problems as if they counted, by routes as short.
19. A save never gives one speaker's script name to another while the first still has a line.
20. At 80 by 21 or more, the playtest shows the end of what's been said unless I've paged away, in
    at least three rows, and I can take every open choice and read every flag.

## Other rules that a user would notice
- Topics are tagged by hand. The words of a line aren't searched for names.
- A line whose replies are all locked, with nothing to fall back on, is a dead end and not an
  ending.
- A script is text for people. A game's engine can read the conversation's own file.
- A jump goes only to a speech, and nothing is nested in a jump.
- A branch can't be deleted while a jump outside it goes into it.
- There's nothing to save whenever the lines, events and visits are as they were saved, as after
  adding a line and deleting it. A number that was used only since the last save is free at the next
  opening.
- A new line goes last among those inside the selected one.
- With an event selected, `S` and `R` add an outermost line just above all the events. A branch can
  be put before the first event, but by no other.
- A dead end isn't an ending, so no visit follows one.
- If a visit opens with every reply locked, that's a dead end even if an event could have unlocked
  one. It's listed at the first line, apart from any dead end inside that line.
- Flags and topics are told apart by their exact spelling. They have no comma, and don't start with
  `!`.
- In a flag's name, any white space counts as a space, such as a tab or a no-break space. Once the
  last use of a flag with a space is gone, the form refuses it as a new one.
- A line that both reveals and mentions a topic still needs an earlier line to reveal it.
- Each kind of problem is listed once for a line, by a shortest route, however many sets of flags
  lead there. A loop is listed at its topmost line, and an unreachable branch at its outermost.
- A route's length counts each line, jump, event and start of a visit, and each time that the player
  is left to choose between an event and a visit. So do the combinations that the limit counts,
  apart from the very start.
- A flag counts against the limit even if all that requires it is unreachable.
- A problem's choices give a reply's number too, if another in the same line has the same words.
  They leave out the start of the first visit.
- `P` says that a line can't be reached only if that's certain, as rule 3 asks. If the limit stops
  its search first, it says that instead.
- If `P` needs a long search, the outline says so and stays usable. Any key, or a click on another
  line, gives the search up, and does what it usually does.
- After `P`, play has got to the line once that's said, even by other choices than the route's. The
  first time is the one that's marked, and a jump has no mark.
- `P` shows the latest line, as any playtest does, so after a long run of speeches the marked one is
  a Page Up away.
- A flag isn't named as one that nothing sets if any reply or event sets it to yes, even an
  unreachable one.
- A problem is marked "new" if the list before didn't have it, even one that the limit cut short.
  Problems are told apart by kind, topic and the line that they're listed at, and a dead end as the
  visit opens is told from one inside the first line.
- Only one editor can have a folder open.
- A read-only `conversation.json` opens with no warning, and a save that fails says so.
- A `conversation.json` that's damaged, or has an unknown field, is refused and left alone.
- If that file was changed while the editor was open, a save first copies it to `replaced-1.json`.
  That name and `unsaved-1.json` take the next number that's free.
- Rescued work goes by its name alone, even if it's damaged or a folder. Its number is any digits.
- If the search for rescued work fails, the editor says so, and still opens.
- If the folder has gone, a save fails and says so. It's made again only to hold `unsaved-1.json`.
- Speakers whose file names would clash get `-2`, `-3` and so on. A script keeps its number until
  its usual name is free, even if a lower number is free first.
- If several speakers want a free name, it goes to whoever has had a script longest. Newcomers come
  last, in order of their names.
- A name stays its speaker's if the script is removed or moved away. One that a speaker leaves for
  their usual name is free from the next save on.
- Every save names a script that's kept from its usual name by a file of the user's. One that's kept
  from it by another script is only named as it's first written.
- A folder, a link or an unreadable file that has a script's name is the user's.
- "Save and quit" stays open whenever a script has just had to take another name, whatever the
  reason, but not when one goes back to its usual name.
- A `parley-scripts.json` that's damaged, or has an unknown field, is left alone. A save then writes
  the conversation but no scripts, and says so. So does a save that has to change one that's a link.
- Replies are in the script of "Player", along with the speeches of any speaker of that name.
