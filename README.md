# outlines

Unfolds a structure with shared nodes and loops, such as a dependency graph or a topic map, into a
finite outline. Each node is expanded in one place, its *home*, and its other appearances point there.

Add it to your program with `stet add DIR local/outlines`, where DIR is this folder.

```stet
import local/outlines

fn needs(name: Str) -> List<Text> {
  match name {
    "shop" => ["web", "log"]
    "web" => ["log", "shop"]
    "log" => ["clock"]
    else => []
  }
}

fn main() {
  roots: List<Text> = ["shop"]
  outline = outlines.unfold(roots, name => needs(name), placement: :shallowest)
  Console.print(outline.draw(name => name))
}
```
```text
1  shop
2  ├─ web
3  │  ├─ log (repeat, see line 5)
4  │  └─ shop (loop, see line 1)
5  └─ log
6     └─ clock
```

demo/main.stet shows the other options. A node can be of any type that can be a Map's key and owns
its data. The child function is called once for each node. It may use ports, and if it fails, so does
the call.

| Call | What it returns |
|-|-|
| `unfold(roots, children)` | The outline of all that the roots lead to. |
| `upside_down(target, roots, children)` | The outline of all that leads to `target`, with each node's parents under it. It's none if the roots don't reach the target. |
| `outline.lines` | The lines in reading order. Each has a `node`, a `kind`, a `depth`, and the indexes of its `parent` and `children`. |
| `outline.roots` | The indexes of the roots' lines. |
| `outline.overruled` | The preferences that weren't honored, each with its reason. |
| `outline.home_of(node)` | The index of the node's home, if it has one. |
| `outline.draw(label)` | The text above. It numbers lines from 1, while indexes start at 0. |

A line's `kind` is `:home`, `:repeat(home)`, `:loop(home)` or `:cut_off`. A pointer is a loop if
following it can lead back to the same line. A line is cut off if its node's children are past the
depth limit.

## Options
Both calls take these. For `upside_down` they apply to the upturned outline, so depth counts from the
target, and a preferred parent is one of the node's children.

| Option | What it does |
|-|-|
| `placement` | Puts each home at the node's `:first_appearance` (the default), or at the first of its `:shallowest`. |
| `depth_limit` | Shows just the nodes within that many links of a root, and moves homes up where that's needed to fit them all. `unfold` explores no farther, so its structure may be endless. |
| `preferred_parents` | A Map from a node to the parent that it should be expanded under. That's honored unless it would cut a node off from the roots, or push one past the limit. The earlier of two that conflict wins, and `placement` decides the rest. |

## Speed
Nothing is recursive, so any depth is safe. Time is linear in the number of links, at about a second
for each million, unless homes have to move. That can happen with conflicting preferences, or with a
depth limit and `:first_appearance`, and then time grows with the outline's depth too. With 100,000
nodes and a random preference for each, an outline that's 15 levels deep took 2 seconds, and one that's
2,000 deep took 20.

## What's proved
Whenever `unfold` returns an outline:
- No node is expanded twice. With no depth limit, every node that the roots lead to is expanded.
- Each root has its line, and under each home is one line for each of that node's links, in order.
  There are no other lines.
- Every pointer leads to its own node's home, with all of that node's links under it. That holds with
  a depth limit too.

The proofs are checked for nodes that are Ints and Texts, with child functions that look a node up in
a Map. That a home was found for every node that needs one is checked on every call, which would panic
otherwise.

The rest is only tested, mostly against a slow model on generated structures: which appearance becomes
the home, preferences and their report, what a depth limit shows, repeat or loop marks, reading order,
what `upside_down` finds, and drawing.
