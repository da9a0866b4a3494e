// A program that uses the package. It lists a project's dependencies in several ways.
import outlines { unfold, upside_down }

fn dependencies(name: Str) -> List<Text> {
  match name {
    "shop" => ["web", "database", "log"]
    "web" => ["templates", "log"]
    "templates" => ["web"]
    "database" => ["pool"]
    "pool" => ["log"]
    "log" => ["clock"]
    else => []
  }
}

fn show(title: Str, outline: outlines.Outline<Text>) {
  Console.print("{title}\n{outline.draw(name => name)}")
}

fn main() {
  roots: List<Text> = ["shop"]
  show("By first appearance:", unfold(roots, name => dependencies(name)))
  show("By shallowest depth:", unfold(roots, name => dependencies(name), :shallowest))
  show("Two levels deep:", unfold(roots, name => dependencies(name), depth_limit: 2))
  show("In seven lines:", unfold(roots, name => dependencies(name), line_limit: 7))

  folded = Set<Text>.of(["web"])
  show("With web collapsed:", unfold(roots, name => dependencies(name), collapsed: folded))

  asked_for: List<Text> = ["shop", "database"]
  show(
    "With database kept at the top:",
    unfold(asked_for, name => dependencies(name), roots_at_top: true),
  )

  // Only web leads to templates, so web can't be put under it.
  wishes = Map<Text, Text>.of_pairs([("log", "pool"), ("web", "templates")])
  preferred = unfold(roots, name => dependencies(name), preferred_parents: wishes)
  show("With log under pool:", preferred)
  for wish in preferred.overruled {
    Console.print("{wish.node} isn't under {wish.parent}: {wish.reason}\n")
  }

  if upside_down("clock", roots, name => dependencies(name), :shallowest) is some(users) {
    show("What needs clock:", users)
  }
}
