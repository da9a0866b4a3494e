import outlines { Outline }

// Reads a node's children from a description such as "a>bc b>c", where each letter is a node.
pub fn children_in(links: Str, node: Char) -> List<Char> {
  for word in links.words() {
    if word.strip_prefix("{node}>") is some(children) { return children.char_list() }
  }

  []
}

// What each part of a small shop needs.
pub fn needs(name: Str) -> List<Text> {
  match name {
    "shop" => ["web", "db"]
    "web" => ["log", "auth", "shop"]
    "db" => ["log"]
    "log" => ["clock"]
    else => []
  }
}

// Writes an outline as in "a(b(c) =c)", where = marks a repeat and ^ a loop. After a node, * means
// that it's collapsed, + that it's cut off, and ~ that it has no room.
pub fn sketch(outline: Outline<Char>) -> Text { sketch_lines(outline, outline.roots) }

fn sketch_lines(outline: Outline<Char>, indexes: [Size]) -> Text {
  indexes.map(at => sketch_line(outline, at)).join(" ")
}

fn sketch_line(outline: Outline<Char>, at: Size) -> Text {
  line = outline.lines[at]
  match line.kind {
    :home if line.children.is_empty() => "{line.node}"
    :home => "{line.node}({sketch_lines(outline, line.children)})"
    :repeat(_) => "={line.node}"
    :loop(_) => "^{line.node}"
    :collapsed => "{line.node}*"
    :cut_off => "{line.node}+"
    :no_room => "{line.node}~"
  }
}
