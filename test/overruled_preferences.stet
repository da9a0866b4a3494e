// For checks of large structures in which many preferences can't be honored.
import ./support/sweeps { quick_size, sweep_preferences }

fn main() { sweep_preferences(quick_size) }
