# Notes

## Rules that must always hold
1. Everything I can reach through expanded nodes is shown, and is either closed or expanded exactly once.
2. Each link of an expanded node appears exactly once, under its home and in the order that I gave.
3. A pointer leads to its node's home. Whatever I close, it never leads to something hidden.
4. A depth limit hides only what is farther than that from every root, by routes through expanded nodes.
5. My preferred parent is honored if both nodes have homes and the link is there, unless that, along
   with my earlier preferences, would cut any node off from the roots or push one past the depth limit.
6. Every pointer that can lead back to itself, through lines that are shown, is marked as a loop. So
   following repeats never takes me in a circle.
7. Upside down, I see everything that leads to my node through expanded nodes, and nothing else.
8. My outline never has more lines than my line limit, unless it's just the roots' lines. A node has no
   room only if its links really wouldn't fit.
9. My placement, my preferences and keeping my roots at the top only move homes. I see the same nodes
   and links on the same number of lines, and the same nodes are closed, for the same reasons.
10. What README.md promises about time, memory and stack is true of every node and structure that it
    allows.

## Other rules
These are the ones that neither SPEC.md nor README.md gives.
- A root or a child that's listed twice is two links, and gets two lines or counts twice as hidden.
- Upside down, no option changes the order of a node's parents.
- A label is drawn as it is even if it's empty, or looks like a branch, a remark or an escape.
