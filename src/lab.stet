// The lab's bottles, and the rules for moving them. Nothing here waits or reads the clock. A change
// isn't rolled back if it fails, so each one makes all of its checks before its first edit.
import bytes { Bytes }
import ./batches { Batch, BatchNumber, Order }
import ./bottles { Bottle, Name }
import ./refusal { Refusal }

const max_on_hand = 50_000
const max_labels = 1_000_000

pub type Place = pending | in_batch(BatchNumber) | set_aside

data Entry { bottle: Bottle, place: Place }

pub type Lab {
  on_hand: Map<Name, Entry> = Map(),
  pub readonly open_batches: Map<BatchNumber, Batch> = Map(),
  batch_count: Int = 0,
  // The labels of bottles that are gone. If a delivery were entered again, they'd be run twice.
  retired: Set<Name> = Set(),
}

pub Lab is Bytes

pub fn Lab.new() -> Lab { Lab {} }

// Takes in all of a delivery, or none of it.
pub fn Lab.receive(edit self, delivery: [Bottle]) {
  var labels = Set<Name>()
  for bottle in delivery {
    if @on_hand.has(bottle.label) or @retired.has(bottle.label) or not labels.add(bottle.label) {
      fail Refusal.label_in_use(bottle.label)
    }
  }

  if @on_hand.size + delivery.size > max_on_hand { fail Refusal.too_many_on_hand }
  if @on_hand.size + @retired.size + delivery.size > max_labels { fail Refusal.too_many_labels }
  for bottle in delivery { @on_hand[bottle.label] = Entry { bottle, place: :pending } }
}

// Forms the next batch for `order`, and takes its bottles out of the queue.
pub fn Lab.dispatch(edit self, order: Order, now: Moment) -> (BatchNumber, Batch) {
  batch = batches.form(order, @pending(now), now) else fail Refusal.nothing_to_dispatch
  @batch_count += 1
  number = BatchNumber(@batch_count)
  for bottle in batch.bottles() { @on_hand[bottle.label].place = :in_batch(number) }
  @open_batches[number] = batch
  (number, batch)
}

// Records that a batch was run. Its bottles are gone for good.
pub fn Lab.finish_batch(edit self, number: BatchNumber, analyst: Name) {
  batch = @batch_held_by(number, analyst)
  for bottle in batch.bottles() {
    @on_hand.swap_remove(bottle.label)
    @retired.add(bottle.label)
  }

  @open_batches.swap_remove(number)
}

// Puts the bottles of an unrun batch back in the queue, and returns them.
pub fn Lab.return_batch(edit self, number: BatchNumber, analyst: Name) -> List<Bottle> {
  returned = @batch_held_by(number, analyst).bottles()
  for bottle in returned { @on_hand[bottle.label].place = :pending }
  @open_batches.swap_remove(number)
  returned
}

// The name is checked so that a mistyped number can't return a batch that someone else is running.
fn Lab.batch_held_by(self, number: BatchNumber, analyst: Name) -> read Batch {
  batch = @open_batches.get(number) else fail Refusal.not_open(number)
  if batch.order.analyst != analyst { fail Refusal.not_yours(number) }
  batch
}

// Takes the lapsed bottles out of the queue for good, even if the clock is later put back.
pub fn Lab.set_aside_lapsed(edit self, now: Moment) {
  for _, edit entry in @on_hand {
    if entry.is_overdue(now) { entry.place = :set_aside }
  }
}

// Takes a bottle off the re-collection report.
pub fn Lab.clear(edit self, label: Name, now: Moment) {
  if @on_hand.get(label)?.needs_recollection(now) != true { fail Refusal.not_lapsed(label) }
  @on_hand.swap_remove(label)
  @retired.add(label)
}

// Returns the tests for which `dispatch` would succeed.
pub fn Lab.ready_tests(self, now: Moment) -> Set<Name> {
  var with_sample = Set<Name>(), with_blank = Set<Name>()
  for _, entry in @on_hand {
    if not entry.is_usable(now) { continue }
    edit tests = if entry.bottle.kind is :sample { with_sample } else { with_blank }
    if not tests.has(entry.bottle.test) { tests.add(entry.bottle.test) }
  }

  with_sample.intersection(with_blank)
}

// Returns the bottles that a batch could still take, in no particular order.
pub fn Lab.pending(self, now: Moment) -> List<Bottle> {
  @on_hand.filter_map((_, entry) => if entry.is_usable(now) { entry.bottle } else { none })
}

// Returns the bottles that lapsed before they could be run, in no particular order.
pub fn Lab.lapsed(self, now: Moment) -> List<Bottle> {
  @on_hand.filter_map((_, entry) => if entry.needs_recollection(now) { entry.bottle } else { none })
}

pub fn Lab.has_overdue(self, now: Moment) -> Bool {
  @on_hand.any((_, entry) => entry.is_overdue(now))
}

fn Entry.is_usable(self, now: Moment) -> Bool { @place is :pending and not @bottle.has_lapsed(now) }

// An overdue bottle has lapsed, but is yet to be set aside.
fn Entry.is_overdue(self, now: Moment) -> Bool { @place is :pending and @bottle.has_lapsed(now) }

fn Entry.needs_recollection(self, now: Moment) -> Bool { @place is :set_aside or @is_overdue(now) }
