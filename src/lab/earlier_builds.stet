// What it takes to open the data that earlier builds left: a snapshot of the whole Lab, or a log
// with the `done` and `clear` that kept no records. Nothing else runs this code.
part of lab

// A snapshot from a build that saved the Lab whole. The Lab itself mustn't have a line for Bytes,
// or it would be saved that way again.
type WholeLab {
  on_hand: Map<Name, Entry> = Map(),
  open_batches: Map<BatchNumber, Batch> = Map(),
  batch_count: Int = 0,
  retired: Set<Name> = Set(),
}
  // These were the Lab's rules. A snapshot that breaks one can't be read.
  claim every label, entry in @on_hand { entry.bottle.label == label and not @retired.has(label) }
  claim every number, _ in @open_batches { Int(number) <= @batch_count }
  claim every number, batch in @open_batches {
    is_in_batch(@on_hand, batch.blank, number)
      and every sample in batch.samples { is_in_batch(@on_hand, sample, number) }
  }
  claim every _, entry in @on_hand {
    if entry.place is :in_batch(number) {
      @open_batches.get(number) is some(batch)
        and (batch.blank == entry.bottle or batch.samples.has(entry.bottle))
    }
  }

WholeLab is Bytes

fn is_in_batch(on_hand: Map<Name, Entry>, bottle: Bottle, number: BatchNumber) -> Bool {
  on_hand.get(bottle.label) is some(entry)
    and entry.bottle == bottle
    and entry.place == :in_batch(number)
}

// Passes on the rows that would be saved for it today.
fn WholeLab.into_rows(take self, restore: fn(SavedRow)) {
  WholeLab { on_hand, open_batches, batch_count, retired } = take self
  restore(:batch_count(batch_count))
  for label in take retired { restore(:retired(label)) }
  for number, batch in open_batches { restore(:batch(number, batch)) }
  for _, entry in on_hand {
    if entry.own_row() is some(row) { restore(row) }
  }
}

// The command has no time, so there's no telling whether the batch started in time.
pub fn Lab.finish_unrecorded(edit self, number: BatchNumber, analyst: Name) {
  claim if fails { identical(self, old self) }
  claim succeeds == (old self).is_unstarted(number, analyst)
  claim if succeeds {
    every label, entry in old @on_hand {
      if entry.place == :in_batch(number) {
        @retired.get(label) == :unrecorded
      } else {
        @on_hand.get(label) == entry
      }
    }
  }

  claim every label, _ in @retired { (old @retired).has(label) or (old @on_hand).has(label) }

  finished = @unstarted_batch_held_by(number, analyst).bottles()
  retire_all(edit @on_hand, edit @retired, finished, :unrecorded)
  @open_batches.swap_remove(number)
}

pub fn Lab.clear_unrecorded(edit self, label: Name, now: Moment) {
  claim if fails { identical(self, old self) }
  claim succeeds == (old self).can_clear(label, now)
  claim if succeeds {
    not @on_hand.has(label) and @retired.get(label) == :unrecorded
  }

  claim every other, entry in old @on_hand { other == label or @on_hand.get(other) == entry }

  _ = @bottle_to_clear(label, now)
  @retired[label] = :unrecorded
  @on_hand.swap_remove(label)
}
