// The lab's bottles, and what's always true of them. The changes are in the parts, under lab/.
// Nothing here waits or reads the clock. A change isn't rolled back if it fails, so each one makes
// all of its checks before its first edit.
part lab/receiving, lab/dispatching, lab/running, lab/spoiling, lab/lists
part lab/snapshots, lab/earlier_builds

import ./batches { Batch, BatchNumber, Order, Run }
import ./bottles { Bottle, Kind, Name }
import ./intake { HoldingTimes }
import ./refusal { Refusal }

// A bottle is `in_batch` until its batch starts. One that's `pending` may be spoiled, and is then
// on the lapsed list and not in the queue.
pub type Place = pending | in_batch(BatchNumber) | started(BatchNumber) | set_aside

pub data Entry { bottle: Bottle, place: Place }

// What became of a bottle that's gone. There can be a million of these, so they're kept small.
pub type Fate = run(BatchNumber) | cleared(Box<Bottle>) | unrecorded

pub type Lab {
  pub readonly on_hand: Map<Name, Entry> = Map(),
  pub readonly open_batches: Map<BatchNumber, Batch> = Map(),
  pub readonly batch_count: Int = 0,
  // The labels of bottles that are gone. If a delivery were entered again, they'd be run twice.
  pub readonly retired: Map<Name, Fate> = Map(),
  pub readonly runs: Map<BatchNumber, Run> = Map(),
  // The holding time that each bottle on hand came under, which earlier builds didn't keep. In the
  // Bottle it would make every record larger, and a full lab might no longer fit in its memory.
  pub readonly received_under: Map<Name, Duration> = Map(),
}
  claim every label, entry in @on_hand { entry.bottle.label == label and not @retired.has(label) }
  claim every number, _ in @open_batches { Int(number) <= @batch_count }

  // A batch holds exactly the bottles whose place it is. A bottle has one place, so no two batches
  // share one.
  claim every number, batch in @open_batches {
    is_at(@on_hand, batch.blank, place_in(number, batch)) and every sample in batch.samples {
      batch.skips(sample) or is_at(@on_hand, sample, place_in(number, batch))
    }
  }
  claim every _, entry in @on_hand {
    if entry.place is :in_batch(number) | :started(number) {
      @open_batches.get(number) is some(batch)
        and entry.place == place_in(number, batch)
        and batch.holds(entry.bottle)
    }
  }

  // A run's record holds exactly the bottles whose fate it was, so no two runs share one either.
  claim every number, run in @runs {
    Int(number) <= @batch_count and not @open_batches.has(number) and run.batch.started is not none
  }
  claim every number, run in @runs {
    @retired.get(run.batch.blank.label) == :run(number) and every sample in run.batch.samples {
      run.batch.skips(sample) or @retired.get(sample.label) == :run(number)
    }
  }
  claim every label, fate in @retired {
    match fate {
      :run(number) => @runs.get(number) is some(run) and run.batch.holds_label(label)
      :cleared(bottle) => bottle.label == label
      :unrecorded => true
    }
  }

  // The rest are about changes to a lab, so they leave out the methods that load one.
  // Only a report that it's broken changes a bottle's details. A retired label never comes back,
  // and a record never changes.
  claim every method except [report_broken, restore, restore_whole] {
    every label, entry in (old self).on_hand {
      @on_hand.get(label)?.bottle == entry.bottle or @retired.has(label)
    }
  }
  claim every method except [restore, restore_whole] {
    every label, fate in (old self).retired { @retired.get(label) == fate }
  }
  claim every method except [restore, restore_whole] {
    every number, run in (old self).runs { @runs.get(number) == run }
  }

  // A bottle is only gone once its batch has been run, or it's been cleared from the lapsed list.
  claim every method except [
    finish_run,
    finish_unrecorded,
    clear_bottle,
    clear_unrecorded,
    restore,
    restore_whole,
  ] { @retired == (old self).retired }
  claim every method except [finish_run, restore, restore_whole] { @runs == (old self).runs }

  // Only a start or a return moves a bottle that's in a batch and leaves it on hand.
  claim every method except [start_batch, return_batch, restore, restore_whole] {
    every label, entry in (old self).on_hand {
      if entry.place is not :pending {
        @on_hand.get(label)?.place == entry.place or @retired.has(label)
      }
    }
  }

  // A bottle that has started or been set aside stays so until it's gone.
  claim every method except [restore, restore_whole] {
    every label, entry in (old self).on_hand {
      if entry.place is :started(_) | :set_aside {
        @on_hand.get(label) == entry or @retired.has(label)
      }
    }
  }

  // A bottle keeps the holding time that it came under for as long as it's on hand.
  claim every method except [restore, restore_whole] {
    every label, _ in (old self).on_hand {
      if @on_hand.has(label) {
        @received_under.get(label) == (old self).received_under.get(label)
      }
    }
  }

  // Only a delivery adds a bottle.
  claim every method except [receive, restore, restore_whole] {
    every label, _ in @on_hand { (old self).on_hand.has(label) }
  }

  // Only `set_aside_lapsed` or a start sets a bottle aside. Only `dispatch` makes a batch, and only
  // a start or a broken bottle changes one.
  claim every method except [set_aside_lapsed, start_batch, restore, restore_whole] {
    every label, entry in @on_hand {
      if entry.place is :set_aside { (old self).on_hand.get(label) == entry }
    }
  }
  claim every method except [dispatch, start_batch, report_broken, restore, restore_whole] {
    every number, batch in @open_batches { (old self).open_batches.get(number) == batch }
  }

  // A batch stays out, as it was formed, until it's started, finished or returned, or a bottle in
  // it breaks.
  claim every method except [
    start_batch,
    finish_run,
    finish_unrecorded,
    return_batch,
    report_broken,
    restore,
    restore_whole,
  ] {
    every number, batch in (old self).open_batches { @open_batches.get(number) == batch }
  }

  // A number is never used twice, so a repeated `done` or `return` can't close a later batch.
  claim every method except [restore, restore_whole] {
    @batch_count >= (old self).batch_count and every number, _ in @open_batches {
      (old self).open_batches.has(number) or Int(number) > (old self).batch_count
    }
  }

pub fn Lab.new() -> Lab { Lab {} }

spec fn is_at(on_hand: Map<Name, Entry>, bottle: Bottle, place: Place) -> Bool {
  on_hand.get(bottle.label) is some(entry) and entry.bottle == bottle and entry.place == place
}

fn place_in(number: BatchNumber, batch: Batch) -> Place {
  if batch.started is none { :in_batch(number) } else { :started(number) }
}

pub proof fn no_bottle_is_in_two_batches(lab: Lab, first: BatchNumber, second: BatchNumber) {
  require first != second, lab.open_batches.has(first), lab.open_batches.has(second)
  claim every one in lab.open_batches[first].held() {
    every other in lab.open_batches[second].held() { one.label != other.label }
  }
}

// A bottle that's been run isn't in another record, or in a batch that's out.
pub proof fn no_bottle_is_run_twice(lab: Lab, number: BatchNumber, other: BatchNumber) {
  require number != other, lab.runs.has(number)
  claim every bottle in lab.runs[number].batch.held() {
    (if lab.runs.get(other) is some(run) { not run.batch.holds_label(bottle.label) })
      and if lab.open_batches.get(other) is some(batch) { not batch.holds_label(bottle.label) }
  }
}

spec fn are_labels_unique(list: [Bottle]) -> Bool {
  every one in list {
    every other in list {
      if one.label == other.label { one == other }
    }
  }
}

fn put_all(edit on_hand: Map<Name, Entry>, list: [Bottle], place: Place) {
  proved require are_labels_unique(list)
  claim every bottle in list { on_hand.get(bottle.label) == Entry { bottle, place } }
  claim every label: Name {
    list.any(bottle => bottle.label == label) or on_hand.get(label) == (old on_hand).get(label)
  }

  for bottle in list { on_hand[bottle.label] = Entry { bottle, place } }
}

fn retire_all(
  edit on_hand: Map<Name, Entry>,
  edit retired: Map<Name, Fate>,
  list: [Bottle],
  fate: Fate,
) {
  claim every label: Name {
    if list.any(bottle => bottle.label == label) {
      not on_hand.has(label) and retired.get(label) == fate
    } else {
      on_hand.get(label) == (old on_hand).get(label)
        and retired.get(label) == (old retired).get(label)
    }
  }

  for bottle in list {
    on_hand.swap_remove(bottle.label)
    retired[bottle.label] = fate
  }
}

fn Entry.is_usable(self, now: Moment) -> Bool { @place is :pending and not @bottle.is_spoiled(now) }

pub fn Entry.needs_recollection(self, now: Moment) -> Bool {
  match @place {
    :pending | :in_batch(_) => @bottle.is_spoiled(now)
    :started(_) => false
    :set_aside => true
  }
}
