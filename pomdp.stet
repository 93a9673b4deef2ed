// Computes a policy for a repeating decision whose true state is hidden. Such a decision is known
// as a partially observable Markov decision process, or POMDP.

pub module

import ./core/odds
import ./model
import ./updater

pub type Model<State, Action, Observation> = model.Model<State, Action, Observation>
pub type ModelError = model.ModelError
pub type Part = model.Part
pub type Place = model.Place
pub type Cell = model.Cell
pub type OddsError = odds.OddsError

pub type Updater<State, Action, Observation> = updater.Updater<State, Action, Observation>
pub type UpdateError = updater.UpdateError
