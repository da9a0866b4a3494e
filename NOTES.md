# Notes

## Open questions
- **What does a depth limit do to the choice of homes?** A home that sits low can push nearby nodes
  past the limit, so the spec's rules can pull against each other. Here the limit alone decides what
  is shown: everything within that many links of a root. A first appearance or a preferred parent is
  passed over if it would push the node, or any other, out of that view. That goes beyond the
  spec, which only lets a preference give way if it would cut its own node off. The alternative is to
  honor it, and cut off what no longer fits.
- **Should a limit move homes up only as far as it must?** Here it does, which can take minutes when a
  limit in the tens of thousands moves many homes. A rule that always left room for a node's shallowest
  subtree would be linear, but would move some homes that could have stayed.
- **Is a loop only a pointer to an enclosing line?** Here it's any pointer whose link is part of a
  loop. Otherwise, two siblings that lead to each other would both be marked as plain repeats when
  homes are shallowest, and the loop would go unmarked.
- **Which preference gives way when several can't all be honored?** Here it's the later one.
- **Should a link that the limit hides have a reason of its own?** Here a preference for it is
  `:no_link`, as if the link weren't there. A caller that deletes such preferences would lose good ones.
- **Should a drawing be unambiguous whatever its labels are?** Here only control characters are escaped,
  so that paths stay readable. A label can still look like a branch, a pointer's remark or an escape.

## Rules that must always hold
1. Every node that I can reach from the roots, short of the depth limit, is expanded exactly once.
2. Every link appears exactly once, under its parent's home and in the order that I gave.
3. A pointer leads to its node's home, and never to something that the depth limit hides.
4. A depth limit hides only what is farther than that from every root.
5. My preferred parent is honored unless that, along with my earlier preferences, would cut a node off
   from the roots or push one past the depth limit.
6. Every loop is marked, so following repeats never takes me in a circle.
7. Upside down, I see everything that leads to my node, and nothing else.

## Other rules
- A root is placed like any other node. By first appearance, one that an earlier root leads to is
  expanded there, and its own line is a pointer.
- A root or a child that's listed twice is two links, and gets two lines.
- A node that's exactly at the depth limit is an ordinary home if it has no children. Otherwise each of
  its appearances is cut off. The child function is called on it to find out which, and a failure
  there fails the call.
- With a depth limit, a pointer is only marked as a loop if the whole loop is shown.
- A preference that names an unknown node or a link that isn't there is reported, and isn't a failure.
- Upside down, a node's parents are listed nearest to the roots first, and a parent that the roots
  don't reach is left out.
- A drawing writes a label's control characters as escapes, such as `\u000a`.
