// Draws an outline as text.
part of outlines

// Returns the outline as a tree, with its lines numbered from 1 so that pointers can refer to them.
// A label's control characters, line and paragraph separators, and embeddings, overrides and
// isolates of direction are escaped, since one could forge a line or upset a terminal. So are the
// stand-ins for a file name's invalid bytes. The marks of direction aren't.
pub fn Outline.draw(self, label: fn(Node) -> Text) -> Text {
  number_width = "{@lines.size}".size

  // For each level of nesting, whether a branch runs down through it to a later sibling.
  var has_more = List<Bool>(), output = ""
  for at, line in @lines {
    output.add("{at + 1}".pad_start(number_width))
    output.add("  ")
    if line.parent is some(parent) {
      has_more.truncate(line.depth - 1)
      for continues in has_more {
        output.add(if continues { "│  " } else { "   " })
      }

      is_last = @lines[parent].children.last() == at
      output.add(if is_last { "└─ " } else { "├─ " })
      has_more.push(not is_last)
    }

    output.add("{escaped(label(line.node))}{remark(line.kind, line.hidden)}\n")
  }

  output
}

fn remark(kind: Kind, hidden: Size) -> Text {
  match kind {
    :home => ""
    :repeat(home) => " (repeat, see line {home + 1})"
    :loop(home) => " (loop, see line {home + 1})"
    :collapsed => " (collapsed, {hidden} hidden)"
    :cut_off => " (cut off, {hidden} hidden)"
    :no_room => " (no room, {hidden} hidden)"
  }
}

fn escaped(label: Str) -> Text {
  var output = ""
  for char in label.chars {
    if char.is_unsafe_to_print() and not is_direction_mark(char) {
      output.add("\\u{Int(char).hex(4)}")
    } else {
      output.push_char(char)
    }
  }

  output
}

// Hebrew and Arabic text needs these. Each acts as an unseen letter, and opens nothing that would
// have to be closed.
fn is_direction_mark(char: Char) -> Bool { char is '\u{200e}' | '\u{200f}' | '\u{61c}' }
