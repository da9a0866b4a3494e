# Reviews

## 2027-01-08, at f7de770
**No bug found** beyond the gaps that README.md and NOTES.md already name. Those are listed below, and
the first two cost minutes.

### What was tried
All from programs that added the package with `stet add`.
- 150,000 random calls against a separately written model, comparing the drawing, `overruled` and
  `home_of`. All agreed. They had up to 120 nodes, with self-links, doubled links, no roots, repeated
  roots, unknown nodes in the options and limits from 0 to 2^56. They mixed all the options, both ways up.
- The README's examples, and nodes that are records, tuples, variants and optionals. Child functions
  that fail, count their calls, read files or never run out of nodes. Labels with control characters,
  emoji and right-to-left text. A caller's `stet release` and `stet prove deps` both pass.
- Times on eight shapes of up to 100,000 nodes and 500,000 links, with eleven sets of options each.
  Most took under a second. The slowest, 27 seconds, had a random preference for each node, as in
  the README's Speed section.

### For the owner to decide
Worst first. "The history" is nodes 0 to 99,999, where each node n leads to n + 1, and each even one
also to n + 2. It has 150,000 links. Homes are placed by first appearance unless a case says otherwise.

1. **A depth limit can turn an instant call into minutes.** The README names this, but it's worse than
   its figures suggest, in two ways.
   - It happens however little has to move. From root 0, the history took 0.05 seconds with a limit of
     99,999, and **217 seconds** with 99,998, where only one home moves. With 50,000 it took 230
     seconds, against 0.06 with `:shallowest`.
   - It doesn't need a deep outline. Let the root lead to s1 and x1, the starts of two chains s1 to s199
     and x1 to x199. Give x199 100,000 leaves, and let each of s100 to s199 also list x1 to x100, last.
     With a limit of only 200, these 110,000 links took **120 seconds**, against 0.05 with
     `:shallowest`. With the chains and the limit halved, they took 33. This shape is contrived, so it
     matters most where a stranger supplies the structure.
2. **`roots_at_top` can set that off,** though its ticket says that it should add only linear time
   (the second open question in NOTES.md). Take the roots a and b, the links a → b, c; b → 0; c → d;
   d → 0, and the history, with a depth limit of 100,001. It took 0.07 seconds with the option off, and
   **220 seconds** with it on.
3. **A root's preferred parent beats `roots_at_top`,** though the ticket makes no exception (the first
   open question in NOTES.md). In the README's example of that option, let log prefer web. Its own line
   becomes `7  log (repeat, see line 3)`, and nothing reports that.
4. **Drawing a deep outline can exhaust memory.** A plain chain of 30,000 nodes drew 1.35 GB, and that
   grows with the square of the length. `:shallowest` can't help a chain, so the caller has to set a limit.
5. **`:no_link` is also given for a link that's only hidden.** With the README's links, collapse web and
   let log prefer it. The reason is `:no_link`, though web does lead to log. A caller that misses the
   README's warning, and deletes such preferences as stale, loses good ones.
6. **A label can pass for part of the drawing.** A leaf labeled `shop (repeat, see line 1)` is drawn just
   like a pointer, and a line break just like the six characters `\u000a`. That only matters where a
   stranger chooses the labels.
