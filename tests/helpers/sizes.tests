// How much work a generated test may give the solver.

pub type Budget = Int where 0 <= it <= 60

// This is for calls that are made again and again, and so each have to make a backup.
pub type SmallBudget = Int where 1 <= it <= 8

// This gives the bounds time to meet.
pub type LargeBudget = Int where 0 <= it <= 200

// With so few, the starting bounds are often far apart.
pub type FewSweeps = Int where 1 <= it <= 20

pub type Sweeps = Int where 1 <= it <= 100
