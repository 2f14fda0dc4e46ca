// The lab's bottles, and the rules for moving them. Nothing here waits or reads the clock. A change
// isn't rolled back if it fails, so each one makes all of its checks before its first edit.
import bytes { Bytes }
import ./batches { Batch, Order }
import ./bottles { Bottle, Name }
import ./refusal { Refusal }

const max_on_hand = 50_000

pub type BatchNumber = distinct Int

pub type Place = pending | in_batch(BatchNumber)

data Entry { bottle: Bottle, place: Place }

pub type Lab {
  on_hand: Map<Name, Entry> = Map(),
  open_batches: Map<BatchNumber, Batch> = Map(),
  batch_count: Int = 0,
}

pub Lab is Bytes

pub fn Lab.new() -> Lab { Lab {} }

// Takes in all of a delivery, or none of it.
pub fn Lab.receive(edit self, delivery: [Bottle]) {
  var labels = Set<Name>()
  for bottle in delivery {
    if @on_hand.has(bottle.label) or not labels.add(bottle.label) {
      fail Refusal.label_in_use(bottle.label)
    }
  }

  if @on_hand.size + delivery.size > max_on_hand { fail Refusal.too_many_on_hand }
  for bottle in delivery { @on_hand[bottle.label] = Entry { bottle, place: :pending } }
}

// Forms the next batch for `order`, and takes its bottles out of the queue.
pub fn Lab.dispatch(edit self, order: Order, now: Moment) -> (BatchNumber, Batch) {
  batch = batches.form(order, @pending(now), now) else fail Refusal.nothing_to_dispatch
  @batch_count += 1
  number = BatchNumber(@batch_count)
  for bottle in batch.bottles() { @on_hand[bottle.label].place = :in_batch(number) }
  @open_batches[number] = batch
  (number, batch)
}

// Returns the tests for which `dispatch` would succeed.
pub fn Lab.ready_tests(self, now: Moment) -> Set<Name> {
  var with_sample = Set<Name>(), with_blank = Set<Name>()
  for _, entry in @on_hand {
    if not entry.is_usable(now) { continue }
    edit tests = if entry.bottle.kind is :sample { with_sample } else { with_blank }
    if not tests.has(entry.bottle.test) { tests.add(entry.bottle.test) }
  }

  with_sample.intersection(with_blank)
}

// Returns the bottles that a batch could still take, in no particular order.
pub fn Lab.pending(self, now: Moment) -> List<Bottle> {
  @on_hand.filter_map((_, entry) => if entry.is_usable(now) { entry.bottle } else { none })
}

fn Entry.is_usable(self, now: Moment) -> Bool { @place is :pending and not @bottle.has_lapsed(now) }
