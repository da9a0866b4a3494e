# outlines

This Stet package shows a structure with shared nodes and loops, such as a dependency graph or a topic
map, as a finite outline. You give it the roots and a function that lists a node's children. It expands
each node in one place, the node's *home*, and its other appearances point there.

## Getting started
Create a program with `stet new app tool empty`. In its folder, run `stet add DIR local/outlines`, where
DIR is this package's folder. Then put this in src/main.stet, and run it with `stet run src/main.stet`.
Every example on this page is a whole program that runs in the same way.

```stet
import local/outlines

fn needs(name: Str) -> List<Text> {
  match name {
    "shop" => ["web", "log"]
    "web" => ["log", "shop"]
    "log" => ["clock"]
    else => []
  }
}

fn main() {
  roots: List<Text> = ["shop"]
  outline = outlines.unfold(roots, name => needs(name), placement: :shallowest)
  Console.print(outline.draw(name => name))
}
```
```text
1  shop
2  ├─ web
3  │  ├─ log (repeat, see line 5)
4  │  └─ shop (loop, see line 1)
5  └─ log
6     └─ clock
```

Here log is expanded at its shallowest appearance, and line 3 is a *repeat* that points there. Line 4 is
a *loop*, since following it can lead back to line 4.

A node can be of any type that can be a Map's key and owns its data, but **a good node is small, like an
id or a name, and doesn't hold its links.** [Records](#records) shows what to do with larger ones.

## More examples
### Choosing a node's parent
A preference names a node, and the parent that it should be expanded under. One that can't be honored is
reported in `overruled`, and the call still succeeds. Here log moves out from under web, but clock
can't move there, since web has no link to it.
```stet
import local/outlines

fn needs(name: Str) -> List<Text> {
  match name {
    "shop" => ["web", "log"]
    "web" => ["log", "shop"]
    "log" => ["clock"]
    else => []
  }
}

fn main() {
  roots: List<Text> = ["shop"]
  wishes = Map<Text, Text>.of_pairs([("log", "shop"), ("clock", "web")])
  outline = outlines.unfold(roots, name => needs(name), preferred_parents: wishes)
  Console.print(outline.draw(name => name))
  for wish in outline.overruled {
    Console.print("{wish.node} isn't under {wish.parent}: {wish.reason}")
  }
}
```
```text
1  shop
2  ├─ web
3  │  ├─ log (repeat, see line 5)
4  │  └─ shop (loop, see line 1)
5  └─ log
6     └─ clock

clock isn't under web: no_link
```

### Turning an outline upside down
`upside_down` shows everything that leads to one node, with each node's parents under it.
```stet
import local/outlines

fn needs(name: Str) -> List<Text> {
  match name {
    "shop" => ["web", "log"]
    "web" => ["log", "shop"]
    "log" => ["clock"]
    else => []
  }
}

fn main() {
  roots: List<Text> = ["shop"]
  target: Text = "clock"
  if outlines.upside_down(target, roots, name => needs(name)) is some(outline) {
    Console.print(outline.draw(name => name))
  }
}
```
```text
1  clock
2  └─ log
3     ├─ shop
4     │  └─ web
5     │     └─ shop (loop, see line 3)
6     └─ web (repeat, see line 4)
```

### Fitting an outline to the page
You can collapse some nodes, or limit the number of lines.
```stet
import local/outlines

fn needs(name: Str) -> List<Text> {
  match name {
    "shop" => ["web", "log"]
    "web" => ["log", "shop"]
    "log" => ["clock"]
    else => []
  }
}

fn main() {
  roots: List<Text> = ["shop"]
  folded = outlines.unfold(roots, name => needs(name), collapsed: Set<Text>.of(["web"]))
  short = outlines.unfold(roots, name => needs(name), line_limit: 5)
  Console.print(folded.draw(name => name))
  Console.print(short.draw(name => name))
}
```
```text
1  shop
2  ├─ web (collapsed, 2 hidden)
3  └─ log
4     └─ clock

1  shop
2  ├─ web
3  │  ├─ log (no room, 1 hidden)
4  │  └─ shop (loop, see line 1)
5  └─ log (no room, 1 hidden)
```

### Keeping the roots at the top
By default, a root is placed like any other node. So it's expanded inside any earlier root that leads to
it, and its own line is a pointer. `roots_at_top` expands it on its own line, and the others point there.
```stet
import local/outlines

fn needs(name: Str) -> List<Text> {
  match name {
    "shop" => ["web", "log"]
    "web" => ["log", "shop"]
    "log" => ["clock"]
    else => []
  }
}

fn main() {
  roots: List<Text> = ["shop", "log"]
  outline = outlines.unfold(roots, name => needs(name), roots_at_top: true)
  Console.print(outline.draw(name => name))
}
```
```text
1  shop
2  ├─ web
3  │  ├─ log (repeat, see line 6)
4  │  └─ shop (loop, see line 1)
5  └─ log (repeat, see line 6)
6  log
7  └─ clock
```

demo/main.stet shows all the options on one structure.

## Calls
| Call | What it returns |
|-|-|
| `unfold(roots, children)` | It returns the outline of all that the roots lead to. |
| `upside_down(target, roots, children)` | It returns the outline of all that leads to `target`, or none if the roots don't reach it. A node's parents are listed nearest to the roots first, and any that the roots don't reach is left out. |
| `outline.lines` | These are the lines in reading order. Each has a `node`, a `kind`, a `depth`, the indexes of its `parent` and `children`, and a count of `hidden` links. |
| `outline.roots` | These are the indexes of the roots' lines. |
| `outline.overruled` | These are the preferences that weren't honored, in their order, each with its reason. |
| `outline.home_of(node)` | It returns the index of the node's home, if it has one. |
| `outline.draw(label)` | It returns the text shown above. That numbers lines from 1, while indexes start at 0. |

A line's `kind` is `:home`, a pointer (`:repeat(home)` or `:loop(home)`), or *closed* (`:collapsed`,
`:cut_off` or `:no_room`). A pointer is a loop if following it can lead back to the same line, so the
whole loop has to be shown. A closed node has no home. All its lines are of the same kind, with nothing
under them, and their `hidden` is the number of links that it has. On other lines that's 0.

`unfold` calls the child function once for each node that's shown, even a closed one, and for no other.
`upside_down` calls it once for each node that the roots reach. It may use ports, and if it fails, so
does the call.

## Options
| Option | What it does |
|-|-|
| `placement` | It puts each home at the node's `:first_appearance` (the default), or at the first of its `:shallowest`. |
| `depth_limit` | It shows only nodes within that many links of a root, and moves homes up just as far as it must to fit them all. `unfold` explores no farther, so its structure may be endless. |
| `preferred_parents` | This Map gives the parent that a node should be expanded under. That's honored unless it would cut any node off from the roots, or push one past the depth limit. `placement` decides the rest. |
| `collapsed` | This Set has the nodes to close. One that isn't shown, or has no children, is ignored. |
| `line_limit` | This is the most lines that the outline may have, though every root gets its line. It's enough by itself for `unfold` to take an endless structure. |
| `roots_at_top` | It puts each expanded root's home on its own top-level line, or the first if it has several. It's off by default. **A root's preferred parent still comes first,** if it can be honored. The other nodes are placed as usual, in the outline as it then reads. |

**Preferences rank in the Map's order,** and the earlier of two that conflict wins. So remove one with
`retain`, which keeps the others in order. `swap_remove` moves the last one into the gap, which can change
which of two others wins.

`upside_down` takes all these options but `roots_at_top`, which it has no need of. They apply to the
upturned outline, so depth counts from the target, a preferred parent is one of the node's children, and
a closed line counts links from parents. They don't change what the roots reach, so `upside_down`
explores it all, and it can't be endless.

## What's proved
Stet's prover shows that these hold for `unfold`, with any options:
- Each root has its line, and under each home is one line for each of that node's links, in order.
  There are no other lines. So just what you can reach through expanded nodes is shown.
- A node that's shown is either expanded exactly once, or closed in the same way on all its lines.
  A closed line's `hidden` is the number of its node's links, which is never 0.
- A node with children is collapsed exactly when it's in the set. Otherwise it's cut off exactly when
  it's as far as the depth limit from every root, through expanded nodes. No line is deeper than that.
- There are no more lines than the line limit, unless they're just the roots'. A node has no room only
  if adding its links to the finished outline would pass that limit.
- With nothing collapsed and no line limit, every node within the depth limit is shown, and every node
  short of it is expanded.
- Every pointer leads to its own node's home, with all of that node's links under it.
- A pointer is a loop exactly when you can get back to it, by going down and following pointers. So
  following repeats never takes you in a circle.
- A preferred parent is honored if the node is expanded and the outline shows that link. The only
  exception is when that, along with the earlier preferences that are honored, would cut a node off
  from the roots or push one past the depth limit.
- `overruled` has the preferences that weren't honored and no others, each with the right reason.
- With `roots_at_top`, an expanded root's home is the first of its top-level lines, unless it's under
  its preferred parent.
- With and without `roots_at_top`, the outline has the same nodes and links and the same number of
  lines, and the same nodes are closed, with the same reasons and counts.
- `home_of` finds a node's home, and returns none only if it has none.

`upside_down` returns none exactly when the roots don't reach the target. Otherwise all of the above
holds, apart from `roots_at_top`, with the target as the only root, and the links that the roots reach
turned around. A node's parents are listed once for each link, and none comes before one that's nearer
to the roots.

Neither call panics, and no rule rests on a check at run time. `stet add` warns of some places that
could panic, but these two calls are proved never to panic there.

### Where the proofs stop
- **They don't say that a call ends.** Placing the homes and writing the lines are proved to end, but
  exploring the structure, which comes first, isn't.
- They cover every finite structure whose nodes are Texts and whose links are looked up in a Map. Other
  types of node and other child functions run the same code, but aren't proved in general. That includes
  a child function that uses ports or changes something.
- Your own child function can still panic, and memory can run out, as it will if the structure is
  endless and has no limit. So can the stack, if a node holds other nodes.

The claims are in outlines.stet and proved.stet, and their words are defined in rules.stet and
reach.stet. You don't have to read or trust proofs/.

### What's only tested
The following are checked by tests, and aren't proved:
- Which nodes get the room when not all of them fit, and that placement and preferences don't change that.
- That exploring ends: on a finite structure, even one with loops, and on an endless one with a limit.
- That `placement` puts a home at the node's first or shallowest appearance, and that a depth limit
  moves it up only as far as it must.
- That `roots_at_top` doesn't change which preferences are honored.
- The order of `lines`, of `overruled`, and of parents that are equally near to the roots.
- That `overruled` lists a preference only once.
- That the child function is called once for each shown node (upside down, each reachable one) and for
  no other, and that a call fails just when it does.
- Drawing and speed.

The tests compare it with a slow model, on generated structures of up to 80 nodes with depth limits
of up to 30, with and without collapsed nodes, a line limit and `roots_at_top`, and on deep ones of 500
nodes with limits and preferences. Scripts time it on fixed and generated shapes of up to 200,000 nodes.

## Fine print
### Which nodes are closed
Each shown node is taken once: the roots in order, and then the children of each expanded node, in the
order found. The first of these that applies decides it:
1. It has no children: it's an ordinary home.
2. It's in `collapsed`: it's collapsed.
3. It's as far from the roots as `depth_limit`, by routes through expanded nodes: it's cut off.
4. A line for each of its links would pass `line_limit`: it has no room. A later node may still fit.
5. Otherwise it's expanded.

What only closed nodes lead to isn't shown. `placement`, `preferred_parents` and `roots_at_top` never
change what's shown.

### Why a preference is overruled
Its reason is `:no_home` if its node isn't expanded. Otherwise it's `:no_link` if the outline doesn't show
that link, and `:would_cut_off` if it does. **`:no_link` means that the link is really absent only when the
parent has a home.** Otherwise it may just be hidden, so check `home_of(parent)` before you delete a
preference. The same preferences are honored with and without `roots_at_top`.

### What a drawing escapes
`draw` escapes just these characters in a label, each as `\u` and its code in hex, as in `\u000a`:
- The control characters, U+0000 to U+001F and U+007F to U+009F.
- The line and paragraph separators, U+2028 and U+2029.
- The embeddings and overrides of direction, U+202A to U+202E, and the isolates, U+2066 to U+2069.
- U+10FE80 to U+10FEFF, which Stet uses for the bytes of a file name that aren't UTF-8.

The three marks of direction, U+200E, U+200F and U+061C, are drawn as they are.

### Records
A node is hashed, compared and copied whole for each link to it, and each of its lines holds a copy.
Hashing and comparing recurse through all that it holds, even behind a `Frozen`, once for each route.
So a record that holds its links can take minutes or gigabytes, or run out of stack, whatever the limits
are. Use its id as the node, and look the record up.

For records that hold each other, keep each one as it's found:
```stet
import local/outlines

data Commit { id: Int, title: Text, parents: List<Frozen<Commit>> }

// Fills `commits` with each commit that's shown, by its id.
fn history(head: Frozen<Commit>, edit commits: Map<Int, Frozen<Commit>>) -> outlines.Outline<Int> {
  commits[head.id] = head
  outlines.unfold([head.id], id => {
    commit = copy commits[id]
    for parent in commit.parents { commits[parent.id] = parent }
    commit.parents.map(parent => parent.id)
  })
}

fn main() {
  start = Frozen.of(Commit { id: 0, title: "Start", parents: [] })
  fix = Frozen.of(Commit { id: 1, title: "Fix a bug", parents: [start] })
  merge = Frozen.of(Commit { id: 2, title: "Merge the fix", parents: [fix, start] })

  var commits = Map<Int, Frozen<Commit>>()
  outline = history(merge, edit commits)
  Console.print(outline.draw(id => commits[id].title))
}
```
```text
1  Merge the fix
2  ├─ Fix a bug
3  │  └─ Start
4  └─ Start (repeat, see line 3)
```

For records that name each other, index them first:
```stet
import local/outlines

data Package { name: Text, needs: List<Text> }

fn users_of(target: Text, root: Text, packages: [Package]) -> outlines.Outline<Text>? {
  by_name = Map.of(packages, package => (package.name, package))
  outlines.upside_down(target, [root], name => by_name[name].needs)
}

fn main() {
  packages = [
    Package { name: "app", needs: ["web", "log"] },
    Package { name: "web", needs: ["libc"] },
    Package { name: "log", needs: ["libc"] },
    Package { name: "libc", needs: [] },
  ]

  if users_of("libc", "app", packages) is some(outline) {
    Console.print(outline.draw(name => name))
  }
}
```
```text
1  libc
2  ├─ web
3  │  └─ app
4  └─ log
5     └─ app (repeat, see line 3)
```

### Speed
**These promises are for small nodes that don't hold their links** (see [Records](#records)), and leave
out what your own functions cost. No depth runs out of stack, and a call's memory is linear in the number
of links and preferences that it sees. So is its time, at about a second for each million, unless homes
have to move or preferences are overruled. `home_of` is one lookup. The figures are for a native build,
and JavaScript takes several times as long.

**A home that a depth limit moves up, and a preference that would cut a node off, can each cost a few
passes over the structure.** So at worst, time grows with the square of the number of links. Narrow
structures often avoid that, however deep they are, but even a chain or a ring can run into it.

**The table gives measurements, and not bounds.** Its figures depend on the roots, and on the order of the
links and of the preferences, so a structure much like a quick one can take minutes. They also come from
several machines. Each structure has 100,000 nodes and one root, unless it says otherwise.

| Structure | What has to give way | Seconds |
|-|-|-:|
| A history with merges | Homes, or a preference for the node before | under 1 |
| A chain that's linked both ways | Each node's preference for the next | under 1 |
| The same chain, with a root at each end | Homes, at a limit of 60,000 or 75,000 | under 1 |
| | Each node's preference for the next, at a limit of 75,000 | 119 |
| A history with branches, and short links back | Homes, or a random preference for each node | up to about 10 |
| Four random links from each node | The same | up to 7 |
| A band that's 10 to 60 nodes wide, with links back | The same | up to 13 |
| An endless grid, where each cell leads right, left, down and up | Homes, at a limit of 500 (2 million lines) | 5 |
| | Homes, at a limit of 1,000 (8 million lines) | 25 |
| The same grid, in the order right, down, left and up | Homes, at a limit of 500 | 18 |
| | Homes, at a limit of 1,000 | **173, the worst measured** |
| A ring that's linked both ways, with a limit of 75,000 | Each node's preference for the one before it, last node first | 97 |
| A square grid | Each cell's preference for the one below it, in random order | 126 |

To avoid those costs:
- **For a depth limit,** use `:shallowest`, which never has to move a home. Nor does a limit that the
  outline already fits in. `roots_at_top` itself adds just one pass over the roots, but it can make an
  outline deeper, so that homes have to move.
- **For preferences,** give only those that can be honored, which cost about one pass for them all. Leaving
  out those that an earlier call overruled gives the same lines, if the structure and the options are the
  same. Remove them with `retain`, which keeps the others in order. `:shallowest` doesn't help here.

**A drawing's time and memory grow with its lines times their depth,** since each line is indented. A
chain of 30,000 nodes drew 1.35 GB, which only a limit avoids. First appearances can nest very deeply
where there are many loops: 10,000 nodes with four random links each drew 760 MB, and 3 MB with
`:shallowest`.

## Working on the package
Run `stet prove --thorough`, and then `stet test --thorough --scripts`, which needs python3 and node. The
top of pins.stet explains how homes are found. Tests of small structures are in tests/, by feature, and
checks of large ones are in these scripts, which share test/support/:

| Script | What belongs in it |
|-|-|
| test/deep_and_wide.stet | It checks that no depth or width runs out of stack or stalls a call. |
| test/linear_time.stet | It times calls in which no home has to move and no preferences conflict. |
| test/moved_homes.stet | It checks and times calls in which a depth limit moves many homes. |
| test/overruled_preferences.stet | It checks and times calls in which many preferences can't be honored. |
| test/readme.py | It runs every example on this page, natively and as JavaScript, and gives those for records large inputs. |
| slow/full_size.stet | It times the random structures of moved_homes and overruled_preferences at 100,000 nodes, where they use 40,000. `stet test` leaves it out, so build it and run it by hand. |
