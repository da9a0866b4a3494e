import outlines { Outline, Placement, unfold }

// Reads a node's children from a description such as "a>bc b>c", where each letter is a node.
pub fn children_in(links: Str, node: Char) -> List<Char> {
  for word in links.words() {
    if word.strip_prefix("{node}>") is some(children) { return children.char_list() }
  }

  []
}

// Reads preferences that are written as links are, so "b>c" prefers b as the parent of c.
pub fn wishes_in(wishes: Str) -> Map<Char, Char> {
  Map.of(wishes.words().list(), wish => (Char(wish[2]), Char(wish[0])))
}

// Unfolds a structure of letters, whose links and wishes are written as above.
pub fn unfold_letters(
  roots: Str,
  links: Str,
  placement: Placement = :first_appearance,
  depth_limit: Size? = none,
  wishes: Str = "",
  roots_at_top: Bool = false,
) -> Outline<Char> {
  unfold(
    roots.char_list(),
    node => children_in(links, node),
    placement,
    depth_limit,
    wishes_in(wishes),
    roots_at_top: roots_at_top,
  )
}

// What each part of a small shop needs.
pub fn needs(name: Str) -> List<Text> {
  match name {
    "shop" => ["web", "db"]
    "web" => ["log", "auth", "shop"]
    "db" => ["log"]
    "log" => ["clock"]
    else => []
  }
}

// Draws an outline with each node as its own label, and returns the lines.
pub fn drawing_of<Node: Key + Owned + Shown>(outline: Outline<Node>) -> List<Text> {
  outline.draw(node => "{node}").lines().map(line => "{line}")
}

// Writes an outline as in "a(b(c) =c)", where = marks a repeat and ^ a loop. After a node, * means
// that it's collapsed, + that it's cut off, and ~ that it has no room.
pub fn sketch(outline: Outline<Char>) -> Text { sketch_lines(outline, outline.roots) }

fn sketch_lines(outline: Outline<Char>, indexes: [Size]) -> Text {
  indexes.map(at => sketch_line(outline, at)).join(" ")
}

fn sketch_line(outline: Outline<Char>, at: Size) -> Text {
  line = outline.lines[at]
  match line.kind {
    :home if line.children.is_empty() => "{line.node}"
    :home => "{line.node}({sketch_lines(outline, line.children)})"
    :repeat(_) => "={line.node}"
    :loop(_) => "^{line.node}"
    :collapsed => "{line.node}*"
    :cut_off => "{line.node}+"
    :no_room => "{line.node}~"
  }
}
