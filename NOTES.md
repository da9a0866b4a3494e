# Notes

## Open questions
None.

## Rules that must always hold
1. Everything I can reach through expanded nodes is shown, and is either closed or expanded exactly once.
2. Each link of an expanded node appears exactly once, under its home and in the order that I gave.
3. A pointer leads to its node's home. Whatever I close, it never leads to something hidden.
4. A depth limit hides only what is farther than that from every root, by routes through expanded nodes.
5. My preferred parent is honored if both nodes have homes and the link is there, unless that, along
   with my earlier preferences, would cut a node off from the roots or push one past the depth limit.
6. Every loop that's shown whole is marked, so following repeats never takes me in a circle.
7. Upside down, I see everything that leads to my node through expanded nodes, and nothing else.
8. My outline never has more lines than my line limit, unless it's just the roots' lines. A node has no
   room only if its links really wouldn't fit.
9. Keeping my roots at the top only moves homes. I see the same nodes and links on the same number of
   lines, and the same nodes are closed, for the same reasons.
10. What README.md promises about time, memory and stack is true of every node and structure that it
    allows.

## Other rules
- Every root gets its line. Then each shown node is taken once, the roots first and the rest in the
  order found, and the first of these that applies decides it:
  1. It has no children: it's an ordinary home.
  2. It's in the collapsed set: it's collapsed.
  3. It's as far from the roots as the depth limit: it's cut off.
  4. A line for each of its links would pass the line limit: it has no room. A later node may still fit.
  5. Otherwise it's expanded.
- A closed node (collapsed, cut off or with no room) has no home. All its lines are of the same kind,
  and count its own links. A node in the collapsed set that isn't shown is ignored.
- Right way up, the child function is called once for each shown node, and for no other. That includes
  a closed node, and a failure there fails the call.
- Placement and preferences never change what's shown.
- A preference gives way to the depth limit, even for a descendant's sake.
- A depth limit moves homes up only as far as it must.
- Any pointer that can lead back to itself is a loop, and not only one to an enclosing line. The whole
  loop has to be shown.
- The earlier of two conflicting preferences wins.
- A preference that can't be used is reported, and isn't a failure. It's "no home" if its node has
  none, and otherwise "no link" if its parent is closed, hidden or doesn't have that child. A hidden
  link gets no reason of its own, so the link is known to be absent only when the parent has a home.
- By default, a root is placed like any other node. By first appearance, one that an earlier root leads
  to is expanded there, and its own line is a pointer.
- With the roots kept at the top, an expanded root's home is the first of its top-level lines. Its other
  lines point there, even earlier ones. The other nodes are placed by the usual rules, in the outline as
  it then reads.
- A root's preferred parent beats keeping the roots at the top, for that root alone. The same
  preferences are honored with that option on or off.
- The time taken to move homes up is the depth limit's cost, even where keeping the roots at the top
  made the outline deeper.
- A root or a child that's listed twice is two links, and gets two lines or counts twice as hidden.
- Upside down, a node's parents are listed nearest to the roots first, and a parent that the roots
  don't reach is left out. No option changes either, and a closed line counts its links from parents.
- A drawing escapes only the characters that README.md lists. So a label can look like a branch, a
  remark or an escape.
