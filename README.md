# outlines

Unfolds a structure with shared nodes and loops, such as a dependency graph or a topic map, into a
finite outline. Each node is expanded in one place, its *home*, and its other appearances point there.

Add it to your program with `stet add DIR local/outlines`, where DIR is this folder.

```stet
import local/outlines

fn needs(name: Str) -> List<Text> {
  match name {
    "shop" => ["web", "log"]
    "web" => ["log", "shop"]
    "log" => ["clock"]
    else => []
  }
}

fn main() {
  roots: List<Text> = ["shop"]
  outline = outlines.unfold(roots, name => needs(name), placement: :shallowest)
  Console.print(outline.draw(name => name))
}
```
```text
1  shop
2  ├─ web
3  │  ├─ log (repeat, see line 5)
4  │  └─ shop (loop, see line 1)
5  └─ log
6     └─ clock
```

To fit an outline to the page, collapse some nodes or limit its lines:
```stet
folded = outlines.unfold(roots, name => needs(name), collapsed: Set<Text>.of(["web"]))
short = outlines.unfold(roots, name => needs(name), line_limit: 5)
Console.print(folded.draw(name => name))
Console.print(short.draw(name => name))
```
```text
1  shop
2  ├─ web (collapsed, 2 hidden)
3  └─ log
4     └─ clock

1  shop
2  ├─ web
3  │  ├─ log (no room, 1 hidden)
4  │  └─ shop (loop, see line 1)
5  └─ log (no room, 1 hidden)
```

By first appearance, a root is expanded inside any earlier root that leads to it. To keep the roots at
the top instead:
```stet
asked_for: List<Text> = ["shop", "log"]
kept = outlines.unfold(asked_for, name => needs(name), roots_at_top: true)
Console.print(kept.draw(name => name))
```
```text
1  shop
2  ├─ web
3  │  ├─ log (repeat, see line 6)
4  │  └─ shop (loop, see line 1)
5  └─ log (repeat, see line 6)
6  log
7  └─ clock
```

demo/main.stet shows the other options. A node can be of any type that can be a Map's key and owns
its data, but **a good node is small, like an id or a name, and doesn't hold its links** (see
[Records](#records)). `unfold` calls the child function once for each node that's shown, and
`upside_down` once for each that the roots reach. It may use ports, and if it fails, so does the call.

| Call | What it returns |
|-|-|
| `unfold(roots, children)` | The outline of all that the roots lead to. |
| `upside_down(target, roots, children)` | The outline of all that leads to `target`, with each node's parents under it. It's none if the roots don't reach the target. |
| `outline.lines` | The lines in reading order. Each has a `node`, a `kind`, a `depth`, the indexes of its `parent` and `children`, and a count of `hidden` links. |
| `outline.roots` | The indexes of the roots' lines. |
| `outline.overruled` | The preferences that weren't honored, each with its reason. |
| `outline.home_of(node)` | The index of the node's home, if it has one. |
| `outline.draw(label)` | The text above. It numbers lines from 1, while indexes start at 0. |

A line's `kind` is `:home`, a pointer (`:repeat(home)` or `:loop(home)`), or *closed* (`:collapsed`,
`:cut_off` or `:no_room`). A pointer is a loop if following it can lead back to the same line, so the
whole loop has to be shown. A closed node has no home. All its lines are of the same kind, with nothing
under them, and their `hidden` is the number of links that it has. On other lines that's 0.

A preference's reason is `:no_home` if its node isn't expanded, `:no_link` if the outline doesn't show
that link, or `:would_cut_off`. **`:no_link` means that the link is really absent only when the parent
has a home.** Otherwise it may just be hidden, so check `home_of(parent)` before you delete a preference.

`draw` escapes just these characters in a label, each as `\u` and its code in hex, as in `\u000a`:
- The control characters, U+0000 to U+001F and U+007F to U+009F.
- The line and paragraph separators, U+2028 and U+2029.
- The embeddings and overrides of direction, U+202A to U+202E, and the isolates, U+2066 to U+2069.
- U+10FE80 to U+10FEFF, which Stet uses for the bytes of a file name that aren't UTF-8.

The three marks of direction, U+200E, U+200F and U+061C, are drawn as they are.

## Options
Both calls take these, apart from `roots_at_top`, which `upside_down` has no need of. For `upside_down`
they apply to the upturned outline, so depth counts from the target, a preferred parent is one of the
node's children, and a closed line counts links from parents.
They don't change what the roots reach, so `upside_down` explores it all, and it can't be endless.

| Option | What it does |
|-|-|
| `placement` | Puts each home at the node's `:first_appearance` (the default), or at the first of its `:shallowest`. |
| `depth_limit` | Shows only nodes within that many links of a root, and moves homes up where that's needed to fit them all. `unfold` explores no farther, so its structure may be endless. |
| `preferred_parents` | A Map from a node to the parent that it should be expanded under. That's honored unless it would cut a node off from the roots, or push one past the depth limit. The earlier of two that conflict wins, and `placement` decides the rest. |
| `collapsed` | A Set of nodes to close. One that isn't shown, or has no children, is ignored. |
| `line_limit` | The most lines that the outline may have, though every root gets its line. It's enough by itself for `unfold` to take an endless structure. |
| `roots_at_top` | Puts each expanded root's home on its own top-level line, or the first if it has several. It's off by default. **A root's preferred parent still comes first,** if it can be honored. The other nodes are placed as usual, in the outline as it then reads. |

Each shown node is taken once: the roots in order, and then the children of each expanded node, in the
order found. The first of these that applies decides it:
1. It has no children: it's an ordinary home.
2. It's in `collapsed`: it's collapsed.
3. It's as far from the roots as `depth_limit`, by routes through expanded nodes: it's cut off.
4. A line for each of its links would pass `line_limit`: it has no room. A later node may still fit.
5. Otherwise it's expanded.

What only closed nodes lead to isn't shown. `placement`, `preferred_parents` and `roots_at_top` never
change what's shown.

## Records
A node is hashed, compared and copied whole for each link to it, and each of its lines holds a copy.
Hashing and comparing recurse through all that it holds, even behind a `Frozen`, once for each route.
So a record that holds its links can take minutes or gigabytes, or run out of stack, whatever the limits
are. Use its id as the node, and look the record up.

For records that hold each other, keep each one as it's found:
```stet
import local/outlines

data Commit { id: Int, title: Text, parents: List<Frozen<Commit>> }

// Fills `commits` with each commit that's shown, by its id.
fn history(head: Frozen<Commit>, edit commits: Map<Int, Frozen<Commit>>) -> outlines.Outline<Int> {
  commits[head.id] = head
  outlines.unfold([head.id], id => {
    commit = copy commits[id]
    for parent in commit.parents { commits[parent.id] = parent }
    commit.parents.map(parent => parent.id)
  })
}

fn main() {
  start = Frozen.of(Commit { id: 0, title: "Start", parents: [] })
  fix = Frozen.of(Commit { id: 1, title: "Fix a bug", parents: [start] })
  merge = Frozen.of(Commit { id: 2, title: "Merge the fix", parents: [fix, start] })

  var commits = Map<Int, Frozen<Commit>>()
  outline = history(merge, edit commits)
  Console.print(outline.draw(id => commits[id].title))
}
```
```text
1  Merge the fix
2  ├─ Fix a bug
3  │  └─ Start
4  └─ Start (repeat, see line 3)
```

For records that name each other, index them first:
```stet
import local/outlines

data Package { name: Text, needs: List<Text> }

fn users_of(target: Text, root: Text, packages: [Package]) -> outlines.Outline<Text>? {
  by_name = Map.of(packages, package => (package.name, package))
  outlines.upside_down(target, [root], name => by_name[name].needs)
}

fn main() {
  packages = [
    Package { name: "app", needs: ["web", "log"] },
    Package { name: "web", needs: ["libc"] },
    Package { name: "log", needs: ["libc"] },
    Package { name: "libc", needs: [] },
  ]

  if users_of("libc", "app", packages) is some(outline) {
    Console.print(outline.draw(name => name))
  }
}
```
```text
1  libc
2  ├─ web
3  │  └─ app
4  └─ log
5     └─ app (repeat, see line 3)
```

## Speed
**These promises are for small nodes that don't hold their links** (see [Records](#records)), and leave
out what your own functions cost. No depth runs out of stack, and a call's memory is linear in the number
of links and preferences that it sees. So is its time, at about a second for each million, unless homes
have to move or preferences are overruled. `home_of` is one lookup. The figures are for a native build,
and JavaScript takes several times as long.

**A home that a depth limit moves up, and a preference that would cut a node off, can each cost a few
passes over the structure.** So at worst, time grows with the square of the number of links. Narrow
structures usually avoid that, however deep they are. Wide ones that are deep too, and long rings, may not.

| Structure, of 100,000 nodes unless it says otherwise | What has to give way | Seconds |
|-|-|-:|
| A history with merges, or a chain that's linked both ways | Homes, or preferences | under 1 |
| The same with branches, and short links back | Homes, or a random preference for each node | up to 4 |
| Four random links from each node | The same | up to 7 |
| A band that's 10 to 60 nodes wide, with links back | The same | up to 13 |
| An endless grid, where each cell leads to its four neighbors | Homes, at a limit of 500 (2 million lines) | 5 |
| | Homes, at a limit of 1,000 (8 million lines) | 25 |
| A ring that's linked both ways, with a limit of 75,000 | Each node prefers the one before it, last node first | 97 |
| A square grid | Each cell prefers the one below it, in random order | **126, the worst measured** |

To avoid those costs:
- **For a depth limit,** use `:shallowest`, which never has to move a home. Nor does a limit that the
  outline already fits in. `roots_at_top` itself adds just one pass over the roots, but it can make an
  outline deeper, so that homes have to move.
- **For preferences,** give only those that can be honored, which cost about one pass for them all. Leaving
  out those that an earlier call overruled gives the same lines, if the structure and the options are the
  same. Remove them with `retain`, which keeps the others in order. `:shallowest` doesn't help here.

**A drawing's time and memory grow with its lines times their depth,** since each line is indented. A
chain of 30,000 nodes drew 1.35 GB, which only a limit avoids. First appearances can nest very deeply
where there are many loops: 10,000 nodes with four random links each drew 760 MB, and 3 MB with
`:shallowest`.

## What's proved
For `unfold`, with any options:
- Each root has its line, and under each home is one line for each of that node's links, in order.
  There are no other lines. So just what you can reach through expanded nodes is shown.
- A node that's shown is either expanded exactly once, or closed in the same way on all its lines.
  A closed line's `hidden` is the number of its node's links, which is never 0.
- A node with children is collapsed exactly when it's in the set. Otherwise it's cut off exactly when
  it's as far as the depth limit from every root, through expanded nodes. No line is deeper than that.
- There are no more lines than the line limit, unless they're just the roots'. A node has no room only
  if adding its links to the finished outline would pass that limit.
- With nothing collapsed and no line limit, every node within the depth limit is shown, and every node
  short of it is expanded.
- Every pointer leads to its own node's home, with all of that node's links under it.
- A pointer is a loop exactly when you can get back to it, by going down and following pointers. So
  following repeats never takes you in a circle.
- A preferred parent is honored if the node is expanded and the outline shows that link. The only
  exception is when that, along with the earlier preferences that are honored, would cut a node off
  from the roots or push one past the depth limit.
- `overruled` has the preferences that weren't honored and no others, each with the right reason.
- With `roots_at_top`, an expanded root's home is the first of its top-level lines, unless it's under
  its preferred parent.
- With and without `roots_at_top`, the outline has the same nodes and links and the same number of
  lines, and the same nodes are closed, with the same reasons and counts.
- `home_of` finds a node's home, and returns none only if it has none.

`upside_down` returns none exactly when the roots don't reach the target. Otherwise all of the above
holds, apart from `roots_at_top`, with the target as the only root, and the links that the roots reach
turned around. A node's parents are listed once for each link, and none comes before one that's nearer
to the roots.

Neither call panics, and no rule rests on a check at run time. `stet add` warns of some places that
could panic, but these two calls are proved never to panic there.

### Where the proofs stop
- **They don't say that a call ends.** Placing the homes and writing the lines are proved to end, but
  exploring the structure, which comes first, isn't.
- They cover every finite structure whose nodes are Texts and whose links are looked up in a Map. Other
  types of node and other child functions run the same code, but aren't proved in general. That includes
  a child function that uses ports or changes something.
- Your own child function can still panic, and memory can run out, as it will if the structure is
  endless and has no limit. So can the stack, if a node holds other nodes.

The claims are in outlines.stet and proved.stet, and their words are defined in rules.stet and
reach.stet. You don't have to read or trust proofs/.

### What's only tested
- Which nodes get the room when not all of them fit, and that placement and preferences don't change that.
- That exploring ends: on a finite structure, even one with loops, and on an endless one with a limit.
- That `placement` puts a home at the node's first or shallowest appearance, and that a depth limit
  moves it up only as far as it must.
- That `roots_at_top` doesn't change which preferences are honored.
- The order of `lines`, of `overruled`, and of parents that are equally near to the roots.
- That `overruled` lists a preference only once.
- That the child function is called once for each shown node (upside down, each reachable one) and for
  no other, and that a call fails just when it does.
- Drawing and speed.

The tests compare it with a slow model, on generated structures of up to 80 nodes with depth limits
of up to 30, with and without collapsed nodes, a line limit and `roots_at_top`, and on deep ones of 500
nodes with limits and preferences. The scripts in test/ time it on fixed and generated shapes of up to
200,000 nodes. test/readme.py runs this page's whole programs, natively and as JavaScript, and gives
those for records large inputs.
