// Finds where any bottle is, or what became of it.
import ./batches { Batch, BatchNumber, Run }
import ./bottles { Bottle, Name }
import ./lab { Entry, Lab }

pub type Trace =
  | pending(Bottle)
  | lapsed(Bottle)
  | broken(Bottle)
  | cleared(Bottle)
  | out(Bottle, BatchNumber, Batch)
  | started(Bottle, BatchNumber, Batch)
  | run(Bottle, BatchNumber, Run)
  | unrecorded(label: Name)

// Returns none if the label was never received. This goes by what's saved, so a bottle may have
// lapsed since. `as_of` allows for that.
pub fn find(state: Lab, label: Name) -> Trace? {
  claim (result is not none) == (state.on_hand.has(label) or state.retired.has(label))
  claim if result is some(found) { is_true(found, state, label) }

  if state.on_hand.get(label) is some(Entry { bottle, place }) {
    return match place {
      _ if bottle.is_broken => :broken(bottle)
      :pending => :pending(bottle)
      :set_aside => :lapsed(bottle)
      :in_batch(number) => :out(bottle, number, state.open_batches[number])
      :started(number) => :started(bottle, number, state.open_batches[number])
    }
  }

  match try state.retired.get(label) {
    :run(number) => {
      run = state.runs[number]
      :run(run.batch.held_bottle(label), number, run)
    }
    :cleared(bottle) => :cleared(bottle.value)
    :unrecorded => :unrecorded(label)
  }
}

// Whether `found` is what the Lab has for that label, with the batch that holds its bottle.
pub spec fn is_true(found: Trace, state: Lab, label: Name) -> Bool {
  match found {
    :pending(bottle) =>
      state.on_hand.get(label) == Entry { bottle, place: :pending } and not bottle.is_broken
    :lapsed(bottle) =>
      state.on_hand.get(label) == Entry { bottle, place: :set_aside } and not bottle.is_broken
    :broken(bottle) => state.on_hand.get(label)?.bottle == bottle and bottle.is_broken
    :cleared(bottle) => state.retired.get(label) is some(:cleared(kept)) and kept.value == bottle
    :out(bottle, number, batch) => state.on_hand.get(label)
        == Entry { bottle, place: :in_batch(number) }
      and state.open_batches.get(number) == batch
      and batch.holds(bottle)
      and batch.started is none
      and not bottle.is_broken
    :started(bottle, number, batch) => state.on_hand.get(label)
        == Entry { bottle, place: :started(number) }
      and state.open_batches.get(number) == batch
      and batch.holds(bottle)
      and batch.started is not none
    :run(bottle, number, run) => state.retired.get(label) == :run(number)
      and state.runs.get(number) == run
      and bottle.label == label
      and run.batch.holds(bottle)
    :unrecorded(named) => named == label and state.retired.get(label) == :unrecorded
  }
}

pub fn Trace.as_of(self, now: Moment) -> Trace {
  claim result == self
    or (self is :pending(bottle) | :out(bottle, _, _) and result == :lapsed(bottle))

  match self {
    :pending(bottle) | :out(bottle, _, _) if bottle.has_lapsed(now) => :lapsed(bottle)
    else => self
  }
}
