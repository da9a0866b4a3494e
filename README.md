# outlines

Unfolds a structure with shared nodes and loops, such as a dependency graph or a topic map, into a
finite outline. Each node is expanded in one place, its *home*, and its other appearances point there.

Add it to your program with `stet add DIR local/outlines`, where DIR is this folder.

```stet
import local/outlines

fn needs(name: Str) -> List<Text> {
  match name {
    "shop" => ["web", "log"]
    "web" => ["log", "shop"]
    "log" => ["clock"]
    else => []
  }
}

fn main() {
  roots: List<Text> = ["shop"]
  outline = outlines.unfold(roots, name => needs(name), placement: :shallowest)
  Console.print(outline.draw(name => name))
}
```
```text
1  shop
2  ├─ web
3  │  ├─ log (repeat, see line 5)
4  │  └─ shop (loop, see line 1)
5  └─ log
6     └─ clock
```

demo/main.stet shows the other options. A node can be of any type that can be a Map's key and owns
its data. The child function is called once for each node. It may use ports, and if it fails, so does
the call.

| Call | What it returns |
|-|-|
| `unfold(roots, children)` | The outline of all that the roots lead to. |
| `upside_down(target, roots, children)` | The outline of all that leads to `target`, with each node's parents under it. It's none if the roots don't reach the target. |
| `outline.lines` | The lines in reading order. Each has a `node`, a `kind`, a `depth`, and the indexes of its `parent` and `children`. |
| `outline.roots` | The indexes of the roots' lines. |
| `outline.overruled` | The preferences that weren't honored, each with its reason. |
| `outline.home_of(node)` | The index of the node's home, if it has one. |
| `outline.draw(label)` | The text above. It numbers lines from 1, while indexes start at 0. |

A line's `kind` is `:home`, `:repeat(home)`, `:loop(home)` or `:cut_off`. A pointer is a loop if
following it can lead back to the same line. A line is cut off if its node's children are past the
depth limit.

A preference's reason is `:no_home` if its node isn't expanded, `:no_link` if the outline doesn't show
that link, or `:would_cut_off`. So with a depth limit, `:no_link` may only mean that the link is hidden.

## Options
Both calls take these. For `upside_down` they apply to the upturned outline, so depth counts from the
target, and a preferred parent is one of the node's children.

| Option | What it does |
|-|-|
| `placement` | Puts each home at the node's `:first_appearance` (the default), or at the first of its `:shallowest`. |
| `depth_limit` | Shows just the nodes within that many links of a root, and moves homes up where that's needed to fit them all. `unfold` explores no farther, so its structure may be endless. `upside_down` explores it all, whatever the limit. |
| `preferred_parents` | A Map from a node to the parent that it should be expanded under. That's honored unless it would cut a node off from the roots, or push one past the limit. The earlier of two that conflict wins, and `placement` decides the rest. |

## Speed
Nothing is recursive, so no depth runs out of stack. Time is linear in the number of links, at about a
second for each million, and `home_of` is one lookup. Three things also grow with the outline's depth:
- **Conflicting preferences.** With 100,000 nodes and a random preference for each, an outline that's
  15 levels deep took 2 seconds, and one that's 2,000 deep took 20.
- **A depth limit that moves homes up,** with `:first_appearance`. A history of 100,000 commits took
  0.1 seconds with a limit of 1,000, 13 with 10,000, and 107 with 50,000. A limit that the outline
  already fits in doesn't have this cost, and nor does `:shallowest`.
- **Drawing,** since each line is indented by its depth. First appearances can nest very deeply where
  there are many loops: 10,000 nodes with four random links each drew 760 MB, and 3 MB with
  `:shallowest`.

## What's proved
For `unfold`, with any placement, depth limit and preferences:
- Every node that the roots lead to, short of the limit, is expanded exactly once.
- Every node within the limit is shown, no other is, and no line is deeper than the limit. A node is
  cut off only if it has children and is as far as the limit from every root.
- Each root has its line, and under each home is one line for each of that node's links, in order.
  There are no other lines.
- Every pointer leads to its own node's home, with all of that node's links under it.
- A pointer is a loop exactly when you can get back to it, by going down and following pointers. So
  following repeats never takes you in a circle.
- If a node is expanded, but not under its preferred parent, then no outline of the same roots and
  links could put it there, without passing the limit or giving up an earlier preference that this
  one honors.
- `overruled` has the preferences that weren't honored and no others, each with the right reason.
- `home_of` finds a node's home, and returns none only if it has none.

`upside_down` returns none exactly when the roots don't reach the target. Otherwise all of the above
holds, with the target as the only root, and the links that the roots reach turned around. A node's
parents are listed once for each link, and none comes before one that's nearer to the roots.

Neither call panics, and once the structure has been explored, placing the homes and writing the lines
always ends. No rule rests on a check at run time. `stet add` mentions two calls of `panic`, which are
proved never to be reached.

### Where the proofs stop
- They're checked for nodes that are Ints and Texts, with the child functions in proved.stet, demo/
  and test/. One of those looks a node up in any Map, so it covers every finite structure. They don't
  cover a child function that uses ports or changes something.
- That a whole call never panics is proved for that Map. Your own child function can still panic, and
  memory can run out, as it will if the structure is endless and has no limit.

The claims are in outlines.stet and proved.stet, and their words are defined in rules.stet and
reach.stet. You don't have to read or trust proofs/.

### What's only tested
- Which appearance becomes the home when no preference decides it.
- The order of `lines`, of `overruled`, and of parents that are equally near to the roots.
- That `overruled` lists a preference only once.
- That the child function is called once for each node, and that a call fails just when it does.
- Drawing and speed.

The tests compare it with a slow model, on generated structures of up to 80 nodes with limits of up
to 30. test/large.stet runs a few shapes at 200,000 nodes, and test/speed.stet times deep ones that it
generates.
