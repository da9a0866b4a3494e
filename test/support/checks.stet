// What the scripts check an outline with. Each failure names the case that it's about.
import outlines { Outline }
import tasks

pub type Problem = too_slow(Text) | wrong_answer(Text)

// The limit is on CPU time, so waiting for a core doesn't count.
pub fn in_time<R: Copy + Owned>(
  name: Str,
  limit: Duration,
  work: concurrent fn() -> R fails Problem,
) -> R {
  tasks.isolated(limits: tasks.Limits { cpu: :total(limit) }, f: work) catch tasks.StopReport(_) {
    fail Problem.too_slow(name)
  }
}

pub fn confirm(name: Str, is_right: Bool) {
  if not is_right { fail Problem.wrong_answer(name) }
}

pub fn depth_of(outline: Outline<Int>) -> Size {
  outline.lines.map(line => line.depth).max() else 0
}

// Checks that nothing is hidden, and that each of the nodes below `size` has its home under the one
// that `parent` gives for it, or else at the top.
pub fn verify_homes(
  name: Str,
  outline: Outline<Int>,
  size: Int,
  lines: Int,
  parent: fn(Int) -> Int?,
) {
  confirm(name, outline.lines.size == lines and outline.lines.all(line => line.hidden == 0))
  for node in 0..size {
    home = outline.home_of(node) else fail Problem.wrong_answer(name)
    confirm(name, outline.lines[home].parent.map(at => outline.lines[at].node) == parent(node))
  }
}
