// Checks every home in long histories and chains, where a depth limit moves homes or preferences
// can't be honored. Each call has 5 seconds of CPU time, and needs less than a tenth of that.
import outlines { Outline, Overruled, Placement, unfold }
import tasks

const size = 100_000

type Problem = too_slow(Text) | wrong_answer(Text)

// Each node leads to the next, and each even one to the one after that too.
fn history(node: Int) -> List<Int> {
  links: List<Int> = if node % 2 == 0 { [node + 1, node + 2] } else { [node + 1] }
  links.filter(child => child < size)
}

// The roots are -1 and -2. If both are kept at the top, the history first appears at depth 3.
fn under_two_roots(node: Int) -> List<Int> {
  match node {
    -1 => [-2, -3]
    -2 | -4 => [0]
    -3 => [-4]
    else => history(node)
  }
}

// A plain chain, in which each node of the first half also leads to the second half.
fn shared_tail(node: Int) -> List<Int> {
  links: List<Int> = if node < size / 2 { [node + 1, size / 2] } else { [node + 1] }
  links.filter(child => child < size)
}

fn in_time(name: Text, work: concurrent fn() -> Outline<Int>) -> Outline<Int> {
  tasks.isolated(limits: tasks.Limits { cpu: :total(5s) }, f: work) catch tasks.StopReport(_) {
    fail Problem.too_slow(name)
  }
}

fn parent_of(outline: Outline<Int>, node: Int) -> Int? {
  outline.lines[try outline.lines[try outline.home_of(node)].parent].node
}

// `step` says how far back each node's parent ought to be.
fn verify(name: Text, outline: Outline<Int>, lines: Int, step: fn(Int) -> Int) {
  if outline.lines.size != lines or outline.lines.any(line => line.hidden > 0) {
    fail Problem.wrong_answer(name)
  }

  for node in 1..size {
    if parent_of(outline, node) != node - step(node) { fail Problem.wrong_answer(name) }
  }
}

fn verify_depth_limits() {
  one = in_time("one moves", () => unfold([0], history, depth_limit: 99_998))
  verify("one moves", one, 149_999, node => if node == 99_998 { 2 } else { 1 })

  half = in_time("half move", () => unfold([0], history, depth_limit: 50_000))
  verify("half move", half, 149_999, node => if node % 2 == 0 { 2 } else { 1 })

  kept = in_time(
    "kept roots",
    () => unfold([-1, -2], under_two_roots, depth_limit: 100_001, roots_at_top: true),
  )
  verify("kept roots", kept, 150_005, node => if node == 99_998 { 2 } else { 1 })
  if parent_of(kept, 0) != -4 { fail Problem.wrong_answer("kept roots") }

  // The second half is refused a home under every node of the first but the root.
  tail = in_time("shared tail", () => unfold([0], shared_tail, depth_limit: 50_000))
  verify("shared tail", tail, 150_000, node => if node == size / 2 { node } else { 1 })
}

fn main() { verify_depth_limits() }
