# Notes

## Open questions about the spec
- **How does the program know what a line is about?** The modder tags each line with the topics
  that it reveals and mentions. The words of a line aren't searched for names.
- **Is a player who has no reply left at an ending?** Taken as no. If a line has replies and all of
  them are locked, with nothing to fall back on, that's reported as a dead end.
- **What's a script?** Taken as a text file for an actor or a translator, and not as code for a
  game's engine, which can read the conversation's own file.

## Rules that must always hold
1. A jump still goes to the same line, wherever I move either of them.
2. Moving a branch never loses or changes a line.
3. A line that's called unreachable really can't be reached, and none is called that until the
   exploration has finished.
4. If I make the choices that come with a problem, I meet that problem.
5. If the exploration finishes and finds nothing, no player can get stuck, or meet a remark about
   something that they haven't heard.
6. What I saved opens again as I left it, and my work isn't thrown away unless I say so.
7. Every spoken line is in its speaker's script, once.
