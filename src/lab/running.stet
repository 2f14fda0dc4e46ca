// What an analyst does with a batch that's out: start it, finish it or return it.
part of lab

pub spec fn Lab.is_unstarted(self, number: BatchNumber, analyst: Name) -> Bool {
  @open_batches.get(number) is some(batch)
    and batch.order.analyst == analyst
    and batch.started is none
}

pub spec fn Lab.can_start(self, number: BatchNumber, analyst: Name, now: Moment) -> Bool {
  @open_batches.get(number) is some(batch)
    and batch.order.analyst == analyst
    and batch.can_start(now)
}

pub spec fn Lab.can_finish(self, number: BatchNumber, analyst: Name, now: Moment) -> Bool {
  @open_batches.get(number) is some(batch)
    and batch.order.analyst == analyst
    and batch.can_finish(now)
}

// Records that a batch's run has begun, and sets aside the samples that were spoiled before it.
pub fn Lab.start_batch(edit self, number: BatchNumber, analyst: Name, now: Moment) -> Batch {
  claim if fails { identical(self, old self) }
  claim succeeds == (old self).can_start(number, analyst, now)
  claim if succeeds {
    (old @open_batches).get(number) is some(loaded)
      and result.is_start_of(loaded, now)
      and @open_batches.get(number) == result
  }

  claim every other: BatchNumber {
    other == number or @open_batches.get(other) == (old @open_batches).get(other)
  }

  claim if succeeds {
    every label, entry in old @on_hand {
      @on_hand.get(label)?.place
        == if entry.place != :in_batch(number) {
          entry.place
        } else if not entry.bottle.is_good(now) {
          :set_aside
        } else {
          :started(number)
        }
    }
  }

  batch = start_or_refuse(number, @unstarted_batch_held_by(number, analyst), now)
  skipped = batch.skipped()
  held = batch.held()
  prove every bottle in skipped { is_at(@on_hand, bottle, :in_batch(number)) }
  prove every bottle in held { is_at(@on_hand, bottle, :in_batch(number)) }
  prove every _, entry in @on_hand {
    if entry.place == :in_batch(number) {
      if entry.bottle.is_good(now) { held.has(entry.bottle) } else { skipped.has(entry.bottle) }
    }
  }

  put_all(edit @on_hand, skipped, :set_aside)
  put_all(edit @on_hand, held, :started(number))
  @open_batches[number] = batch
  batch
}

fn start_or_refuse(number: BatchNumber, loaded: Batch, now: Moment) -> Batch {
  if loaded.has_broken_control() { fail Refusal.lapsed(number, :breakage) }
  loaded.started_at(now) else fail Refusal.lapsed(number, :expiry)
}

// Records that a batch was run. The bottles that it holds are gone for good.
pub fn Lab.finish_run(edit self, number: BatchNumber, analyst: Name, now: Moment) {
  claim if fails { identical(self, old self) }
  claim succeeds == (old self).can_finish(number, analyst, now)

  // This refusal advises a start, so it's only given if one would succeed.
  claim if fails :not_started(_, _) { (old self).can_start(number, analyst, now) }

  claim if succeeds {
    every label, entry in old @on_hand {
      if entry.place == :in_batch(number) or entry.place == :started(number) {
        @retired.get(label) == :run(number)
      } else {
        @on_hand.get(label) == entry
      }
    }
  }

  claim if succeeds {
    (old @open_batches).get(number) is some(batch)
      and @runs.get(number) is some(run)
      and run.batch.is_start_of(batch, batch.started else now)
      and run.done == now
  }

  claim every other, _ in @runs { other == number or (old @runs).has(other) }
  claim every label, _ in @retired { (old @retired).has(label) or (old @on_hand).has(label) }

  loaded = @batch_held_by(number, analyst)
  batch = loaded.as_run(now) else {
    _ = start_or_refuse(number, loaded, now)
    fail Refusal.not_started(number, if loaded.has_broken() { :breakage } else { :expiry })
  }

  held = batch.held()
  spec place = place_in(number, @open_batches[number])
  prove every bottle in held { is_at(@on_hand, bottle, place) }
  prove every _, entry in @on_hand {
    if entry.place == :in_batch(number) or entry.place == :started(number) {
      held.has(entry.bottle)
    }
  }

  retire_all(edit @on_hand, edit @retired, held, :run(number))
  for bottle in held { @received_under.swap_remove(bottle.label) }
  @open_batches.swap_remove(number)
  @runs[number] = Run { batch, done: now }
}

// Puts the bottles of an unrun batch back in the queue, and returns them.
pub fn Lab.return_batch(edit self, number: BatchNumber, analyst: Name) -> List<Bottle> {
  claim if fails { identical(self, old self) }
  claim succeeds == (old self).is_unstarted(number, analyst)
  claim if succeeds {
    every label, entry in old @on_hand {
      @on_hand.get(label)?.place
        == if entry.place == :in_batch(number) { :pending } else { entry.place }
    }
  }

  // The answer lists the batch's bottles, and no others.
  claim if succeeds {
    (old @open_batches).get(number) is some(batch) and result == batch.samples + [batch.blank]
  }

  returned = @unstarted_batch_held_by(number, analyst).bottles()
  put_all(edit @on_hand, returned, :pending)
  @open_batches.swap_remove(number)
  returned
}

// The name is checked so that a mistyped number can't return a batch that someone else is running.
fn Lab.batch_held_by(self, number: BatchNumber, analyst: Name) -> read Batch {
  batch = @open_batches.get(number) else fail Refusal.not_open(number)
  if batch.order.analyst != analyst { fail Refusal.not_yours(number) }
  batch
}

fn Lab.unstarted_batch_held_by(self, number: BatchNumber, analyst: Name) -> read Batch {
  batch = @batch_held_by(number, analyst)
  if batch.started is not none { fail Refusal.already_started(number) }
  batch
}
