// Keeps the scout's work in proportion to that of the trials, which it's meant to save.
//
// Costs are in the units of `Vertex.cost`, and a pass is the cost of all the nodes together. The
// factors here were tuned by timing, and none can change an answer. See scout.stet for how to
// check a change to one.

// Learning waits until the trials have cost this many passes, so calls that are quick anyway don't
// pay for it.
const passes_before_learning = 4

// For each pass that the trials have cost, a search may have this much more effort. Searching for
// every link then costs about as much as they have, since most searches are skipped or end early.
const effort_per_pass = 8

// Learning may cost as much as the trials have, up to this many passes. In some structures nothing
// can be foreseen, so beyond that it only gets one unit for each `dwindling` that they cost.
const eager_passes = 32
const dwindling = 16

pub type Cost = Int where 0 <= it <= Size.max_items()

// Costs only guide the choice of what to try, so a huge one needn't be exact.
pub fn add_costs(a: Size, b: Size) -> Cost { min(a + b, Size.max_items()) }

// What one pass costs, what all the trials have, and what learning from them has.
pub type Budget { pass: Cost, trials: Cost = 0, learning: Cost = 0 }

pub fn Budget.new(pass: Cost) -> Budget { Budget { pass } }

pub fn Budget.note_trial(edit self, cost: Size) { @trials = add_costs(@trials, cost) }

pub fn Budget.note_learning(edit self, cost: Size) { @learning = add_costs(@learning, cost) }

pub fn Budget.can_afford_to_learn(self) -> Bool {
  @passes_spent() >= passes_before_learning
    and @learning <= min(@trials, @pass * eager_passes) + @trials / dwindling
}

// The most effort that every later link's search may be given.
pub fn Budget.affordable_effort(self) -> Int { @passes_spent() * effort_per_pass }

fn Budget.passes_spent(self) -> Cost { @trials / max(@pass, 1) }
