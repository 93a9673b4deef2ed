// Plans the upkeep of a machine with hidden wear, and then follows the plan for a few shifts.
import pomdp { Model }

type Machine = good | worn
type Job = run | inspect | repair
type Hint = quiet | rattle | looks_good | looks_worn

table transition(machine: Machine, job: Job) -> List<(Machine, F64)> {
  :good | :run    => [(:good, 0.95), (:worn, 0.05)]
  _     | :repair => [(:good, 1.0)]
  _     | _       => [(machine, 1.0)]
}

// The machine's state here is the one that the job left it in.
table observation(machine: Machine, job: Job) -> List<(Hint, F64)> {
  :good | :run => [(:quiet, 0.8), (:rattle, 0.2)]
  :worn | :run => [(:quiet, 0.4), (:rattle, 0.6)]
  :good | _    => [(:looks_good, 1.0)]
  :worn | _    => [(:looks_worn, 1.0)]
}

table reward(machine: Machine, job: Job) -> F64 {
  :good | :run     => 10.0
  :worn | :run     => -5.0
  _     | :inspect => -1.0
  _     | :repair  => -40.0
}

fn upkeep(discount: F64) -> Model<Machine, Job, Hint> {
  Model.new(
    states: Machine.all,
    actions: Job.all,
    observations: Hint.all,
    start: [(Machine.good, 1.0)],
    transition: transition,
    observation: observation,
    reward: reward,
    discount: discount,
  )
}

fn main() {
  solution = pomdp.solve(upkeep(discount: 0.95), max_backups: 10_000, target_gap: 0.01)
  Console.print("The plan earns at least {solution.lower.to_fixed(2)}.")
  Console.print("After {solution.backups} backups, the gap is {solution.gap.to_fixed(4)}.")

  // The first report of wear is a mistake, since nobody looks inside a machine while it runs.
  hints: List<Hint> = [:quiet, :looks_worn, :rattle, :rattle, :looks_worn, :looks_good]
  var updater = solution.updater
  for hint in hints {
    job = solution.policy.action(updater.belief())
    Console.print("{(100.0 * updater.probability(:worn)).to_fixed(0)}% worn: {job}, {hint}")
    updater.update(job, hint) catch :impossible_observation {
      Console.print("  That can't happen, so the belief stays as it was.")
    }
  }
}
