// What the scripts check an outline with. Each failure names the case that it's about.
import outlines { Outline }
import tasks

pub type Problem = too_slow(Text) | wrong_answer(Text)

// The limit is on CPU time, so waiting for a core doesn't count.
pub fn in_time<R: Copy + Owned>(
  name: Str,
  limit: Duration,
  work: concurrent fn() -> R fails Problem,
) -> R {
  tasks.isolated(limits: tasks.Limits { cpu: :total(limit) }, f: work) catch tasks.StopReport(_) {
    fail Problem.too_slow(name)
  }
}

pub fn confirm(name: Str, is_right: Bool) {
  if not is_right { fail Problem.wrong_answer(name) }
}

pub fn depth_of(outline: Outline<Int>) -> Size {
  outline.lines.map(line => line.depth).max() else 0
}

// The node that this one's home is under.
pub fn parent_of(outline: Outline<Int>, node: Int) -> Int? {
  outline.lines[try outline.lines[try outline.home_of(node)].parent].node
}
