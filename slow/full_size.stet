// Runs the scripts' sweeps at the size that README.md gives times for. That can take over a minute,
// so the gate leaves it out. After a change to how homes are found, build it and run it by itself.
import /test/support/sweeps { sweep_depth_limits, sweep_preferences }

const size = 100_000

fn main() {
  sweep_depth_limits(size)
  sweep_preferences(size)
}
