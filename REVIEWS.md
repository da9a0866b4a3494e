# Reviews

## 2027-01-08, at f7de770
**No bug found** beyond the gaps that README.md and NOTES.md already name. Those are listed below, and
the first two cost minutes.

### What was tried
All from programs that added the package with `stet add`.
- 150,000 random calls against a separately written model, comparing the drawing, `overruled` and
  `home_of`. All agreed. They had up to 120 nodes, with self-links, doubled links, no roots, repeated
  roots, unknown nodes in the options and limits from 0 to 2^56. They mixed all the options, both ways up.
- The README's examples, and nodes that are records, tuples, variants and optionals. Child functions
  that fail, count their calls, read files or never run out of nodes. Labels with control characters,
  emoji and right-to-left text. A caller's `stet release` and `stet prove deps` both pass.
- Times on eight shapes of up to 100,000 nodes and 500,000 links, with eleven sets of options each.
  Most took under a second. The slowest, 27 seconds, had a random preference for each node, as in
  the README's Speed section.

### For the owner to decide
Worst first. "The history" is nodes 0 to 99,999, where each node n leads to n + 1, and each even one
also to n + 2. It has 150,000 links. Homes are placed by first appearance unless a case says otherwise.

1. **A depth limit can turn an instant call into minutes.** The README names this, but it's worse than
   its figures suggest, in two ways.
   - It happens however little has to move. From root 0, the history took 0.05 seconds with a limit of
     99,999, and **217 seconds** with 99,998, where only one home moves. With 50,000 it took 230
     seconds, against 0.06 with `:shallowest`.
   - It doesn't need a deep outline. Let the root lead to s1 and x1, the starts of two chains s1 to s199
     and x1 to x199. Give x199 100,000 leaves, and let each of s100 to s199 also list x1 to x100, last.
     With a limit of only 200, these 110,000 links took **120 seconds**, against 0.05 with
     `:shallowest`. With the chains and the limit halved, they took 33. This shape is contrived, so it
     matters most where a stranger supplies the structure.
2. **`roots_at_top` can set that off,** though its ticket says that it should add only linear time
   (the second open question in NOTES.md). Take the roots a and b, the links a → b, c; b → 0; c → d;
   d → 0, and the history, with a depth limit of 100,001. It took 0.07 seconds with the option off, and
   **220 seconds** with it on.
3. **A root's preferred parent beats `roots_at_top`,** though the ticket makes no exception (the first
   open question in NOTES.md). In the README's example of that option, let log prefer web. Its own line
   becomes `7  log (repeat, see line 3)`, and nothing reports that.
4. **Drawing a deep outline can exhaust memory.** A plain chain of 30,000 nodes drew 1.35 GB, and that
   grows with the square of the length. `:shallowest` can't help a chain, so the caller has to set a limit.
5. **`:no_link` is also given for a link that's only hidden.** With the README's links, collapse web and
   let log prefer it. The reason is `:no_link`, though web does lead to log. A caller that misses the
   README's warning, and deletes such preferences as stale, loses good ones.
6. **A label can pass for part of the drawing.** A leaf labeled `shop (repeat, see line 1)` is drawn just
   like a pointer, and a line break just like the six characters `\u000a`. That only matters where a
   stranger chooses the labels.

## 2027-01-08, a second review, at 8754cb9
**One bug:** nodes that hold their own children can take minutes, or run out of stack. No outline was
wrong.

### What was tried
Just what the review above left out, from a program that added the package with `stet add`.
- 158,304 calls against a search of every possible choice of homes, which shares no method with the
  package. They had every structure of three nodes without doubled links, and 60,000 random ones of up to
  eight, with all the options, both ways up. All agreed, both natively and as JavaScript.
- Nodes that are large, or that hold other nodes. Keys that are long and alike, or far apart.
- Ten million links (9 seconds, 1.9 GB), a complete graph and an endless grid. Large inputs as
  JavaScript and in a development build. Preferences that conflict, with `:shallowest`.
- Every Unicode character as a label. A call in a constant, in another call's child function, and in 64
  tasks. Unfolding an outline's own lines, which gave the same outline.

### The bug
**Nodes that hold their children by `Frozen` take exponential time, and overflow the stack in
JavaScript.** That's Stet's usual way to share a value. Here's a history of 63 commits, 31 of them merges:
```stet
data Commit { id: Int, parents: List<Frozen<Commit>> }

var all: List<Frozen<Commit>> = [Frozen.of(Commit { id: 0, parents: [] })]
for id in 1..63 {
  var parents: List<Frozen<Commit>> = [all[id - 1]]
  if id % 2 == 0 { parents.push(all[id - 2]) }
  all.push(Frozen.of(Commit { id, parents }))
}

outline = outlines.unfold([all[62]], commit => commit.parents)
```
The right answer is 94 lines, at once. README.md allows a node of "any type that can be a Map's key and
owns its data", and says that time is linear in the links seen, and that "no depth runs out of stack".
- It took **155 seconds**, and each further merge doubles that. With 55 commits it took 10, even with
  `line_limit: 40`.
- Without the merges, a chain of 100,000 commits took **112 seconds**.
- Built with `stet build --js` and run in node, a chain of 3,000 **stopped the program**, with "The
  recursion is too deep". One of 2,000 worked.

With the ids as nodes, these histories each took under half a second. A plain Set of the 55 commits is
slow too (4 seconds), but nothing in README.md warns a caller away from such nodes.

### For the owner to decide
Worst first. The six above still stand.

1. **Upside down, memory can grow with the square of a node's links.** Let the nodes be records
   `Package { name, needs: List<Text> }`, where app needs 10,000 packages that each need libc. Upside down
   from libc, the 20,001 lines took **3.9 GB** and 4 seconds, and half as many took 1 GB. Right way up, or
   with the names as nodes, they took 13 MB.
2. **Conflicting preferences can cost more than the README's 20 seconds, even with `:shallowest`.** In a
   chain of 100,000 nodes that's linked both ways, let each prefer the next. That took **94 seconds**,
   against 0.03 with no preferences. They needn't conflict with each other, either. In the first review's
   history, let each node prefer the one before it, with a depth limit of 75,000. That took 38 seconds,
   against 0.06 without the limit and 0.04 without the preferences.
3. **A depth limit is slow on an ordinary endless structure too,** and not just on the contrived shape
   above. On a grid where each cell leads to its four neighbors, a limit of 500 gives two million lines.
   They took 49 seconds by first appearance, and 0.3 with `:shallowest`.
4. **Deleting one preference can change which of two others wins.** Their rank is the Map's order, which
   `swap_remove` changes. Take the links 0 → 1, 2; 1 → 2, 3; 2 → 1, and the preferences 9 under 0, 2
   under 1, and 1 under 2. After `swap_remove(9)`, 1 is under 2, where 2 was under 1. README.md speaks of
   deleting preferences, but doesn't say to use `retain`, which keeps the order.
5. **A drawing escapes more than the control characters that NOTES.md names.** It also escapes the line
   and paragraph separators, 128 private-use characters and the marks of direction. So a Hebrew or Arabic
   label with a right-to-left mark shows `\u200f`.
