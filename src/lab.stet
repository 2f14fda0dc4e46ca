// The lab's bottles, and the rules for moving them. Nothing here waits or reads the clock. A change
// isn't rolled back if it fails, so each one makes all of its checks before its first edit.
part holding, snapshots, unrecorded

import ./batches { Batch, BatchNumber, Order, Run }
import ./bottles { Bottle, Kind, Name }
import ./intake { HoldingTimes }
import ./refusal { Refusal }

pub const max_on_hand = 50_000
const max_labels = 1_000_000

// A bottle is `in_batch` until its batch starts. One that's `pending` may be spoiled, and is then
// on the lapsed list and not in the queue.
pub type Place = pending | in_batch(BatchNumber) | started(BatchNumber) | set_aside

pub data Entry { bottle: Bottle, place: Place }

// What became of a bottle that's gone. There can be a million of these, so they're kept small.
pub type Fate = run(BatchNumber) | cleared(Box<Bottle>) | unrecorded

// How many lines there are in each of the lists that a client can ask for, and how many bottles
// there are in all.
pub data ListSizes { pending: Int, lapsed: Int, batches: Int, on_hand: Int }

// What a reply can call lapsed.
pub type Subject = bottle(label: Name) | batch(BatchNumber)

pub type Lab {
  pub readonly on_hand: Map<Name, Entry> = Map(),
  pub readonly open_batches: Map<BatchNumber, Batch> = Map(),
  batch_count: Int = 0,
  // The labels of bottles that are gone. If a delivery were entered again, they'd be run twice.
  pub readonly retired: Map<Name, Fate> = Map(),
  pub readonly runs: Map<BatchNumber, Run> = Map(),
  // The holding time that each bottle on hand came under, which earlier builds didn't keep. In the
  // Bottle it would make every record larger, and a full lab might no longer fit in its memory.
  pub readonly received_under: Map<Name, Duration> = Map(),
}
  claim every label, entry in @on_hand { entry.bottle.label == label and not @retired.has(label) }
  claim every number, _ in @open_batches { Int(number) <= @batch_count }

  // A batch holds exactly the bottles whose place it is. A bottle has one place, so no two batches
  // share one.
  claim every number, batch in @open_batches {
    is_at(@on_hand, batch.blank, place_in(number, batch)) and every sample in batch.samples {
      batch.skips(sample) or is_at(@on_hand, sample, place_in(number, batch))
    }
  }
  claim every _, entry in @on_hand {
    if entry.place is :in_batch(number) | :started(number) {
      @open_batches.get(number) is some(batch)
        and entry.place == place_in(number, batch)
        and batch.holds(entry.bottle)
    }
  }

  // A run's record holds exactly the bottles whose fate it was, so no two runs share one either.
  claim every number, run in @runs {
    Int(number) <= @batch_count and not @open_batches.has(number) and run.batch.started is not none
  }
  claim every number, run in @runs {
    @retired.get(run.batch.blank.label) == :run(number) and every sample in run.batch.samples {
      run.batch.skips(sample) or @retired.get(sample.label) == :run(number)
    }
  }
  claim every label, fate in @retired {
    match fate {
      :run(number) => @runs.get(number) is some(run) and run.batch.holds_label(label)
      :cleared(bottle) => bottle.label == label
      :unrecorded => true
    }
  }

  // The rest are about changes to a lab, so they leave out the methods that load one.
  // Only a report that it's broken changes a bottle's details. A retired label never comes back,
  // and a record never changes.
  claim every method except [report_broken, restore, restore_whole] {
    every label, entry in (old self).on_hand {
      @on_hand.get(label)?.bottle == entry.bottle or @retired.has(label)
    }
  }
  claim every method except [restore, restore_whole] {
    every label, fate in (old self).retired { @retired.get(label) == fate }
  }
  claim every method except [restore, restore_whole] {
    every number, run in (old self).runs { @runs.get(number) == run }
  }

  // A bottle is only gone once its batch has been run, or it's been cleared from the lapsed list.
  claim every method except [
    finish_run,
    finish_unrecorded,
    clear_bottle,
    clear_unrecorded,
    restore,
    restore_whole,
  ] { @retired == (old self).retired }
  claim every method except [finish_run, restore, restore_whole] { @runs == (old self).runs }

  // Only a start or a return moves a bottle that's in a batch and leaves it on hand.
  claim every method except [start_batch, return_batch, restore, restore_whole] {
    every label, entry in (old self).on_hand {
      if entry.place is not :pending {
        @on_hand.get(label)?.place == entry.place or @retired.has(label)
      }
    }
  }

  // A bottle that has started or been set aside stays so until it's gone.
  claim every method except [restore, restore_whole] {
    every label, entry in (old self).on_hand {
      if entry.place is :started(_) | :set_aside {
        @on_hand.get(label) == entry or @retired.has(label)
      }
    }
  }

  // A bottle keeps the holding time that it came under for as long as it's on hand.
  claim every method except [restore, restore_whole] {
    every label, _ in (old self).on_hand {
      if @on_hand.has(label) {
        @received_under.get(label) == (old self).received_under.get(label)
      }
    }
  }

  // Only a delivery adds a bottle.
  claim every method except [receive, restore, restore_whole] {
    every label, _ in @on_hand { (old self).on_hand.has(label) }
  }

  // Only `set_aside_lapsed` or a start sets a bottle aside. Only `dispatch` makes a batch, and only
  // a start or a broken bottle changes one.
  claim every method except [set_aside_lapsed, start_batch, restore, restore_whole] {
    every label, entry in @on_hand {
      if entry.place is :set_aside { (old self).on_hand.get(label) == entry }
    }
  }
  claim every method except [dispatch, start_batch, report_broken, restore, restore_whole] {
    every number, batch in @open_batches { (old self).open_batches.get(number) == batch }
  }

  // A batch stays out, as it was formed, until it's started, finished or returned, or a bottle in
  // it breaks.
  claim every method except [
    start_batch,
    finish_run,
    finish_unrecorded,
    return_batch,
    report_broken,
    restore,
    restore_whole,
  ] {
    every number, batch in (old self).open_batches { @open_batches.get(number) == batch }
  }

  // A number is never used twice, so a repeated `done` or `return` can't close a later batch.
  claim every method except [restore, restore_whole] {
    @batch_count >= (old self).batch_count and every number, _ in @open_batches {
      (old self).open_batches.has(number) or Int(number) > (old self).batch_count
    }
  }

spec fn is_at(on_hand: Map<Name, Entry>, bottle: Bottle, place: Place) -> Bool {
  on_hand.get(bottle.label) is some(entry) and entry.bottle == bottle and entry.place == place
}

fn place_in(number: BatchNumber, batch: Batch) -> Place {
  if batch.started is none { :in_batch(number) } else { :started(number) }
}

pub proof fn no_bottle_is_in_two_batches(lab: Lab, first: BatchNumber, second: BatchNumber) {
  require first != second, lab.open_batches.has(first), lab.open_batches.has(second)
  claim every one in lab.open_batches[first].held() {
    every other in lab.open_batches[second].held() { one.label != other.label }
  }
}

// A bottle that's been run isn't in another record, or in a batch that's out.
pub proof fn no_bottle_is_run_twice(lab: Lab, number: BatchNumber, other: BatchNumber) {
  require number != other, lab.runs.has(number)
  claim every bottle in lab.runs[number].batch.held() {
    (if lab.runs.get(other) is some(run) { not run.batch.holds_label(bottle.label) })
      and if lab.open_batches.get(other) is some(batch) { not batch.holds_label(bottle.label) }
  }
}

pub spec fn is_waiting(entry: Entry, kind: Kind, test: Name, now: Moment) -> Bool {
  entry.place is :pending and batches.is_eligible(entry.bottle, kind, test, now)
}

pub spec fn is_on_lapsed_list(entry: Entry, now: Moment) -> Bool {
  entry.place is :set_aside
    or (entry.place is :pending | :in_batch(_) and not entry.bottle.is_good(now))
}

pub spec fn Lab.can_report_broken(self, label: Name, now: Moment) -> Bool {
  @on_hand.get(label) is some(entry)
    and entry.place is :pending | :in_batch(_)
    and entry.bottle.is_good(now)
}

pub spec fn Lab.can_clear(self, label: Name, now: Moment) -> Bool {
  @on_hand.get(label) is some(entry)
    and is_on_lapsed_list(entry, now)
    and entry.place is not :in_batch(_)
}

pub spec fn Lab.can_form_batch(self, test: Name, now: Moment) -> Bool {
  @on_hand.any((_, entry) => is_waiting(entry, :sample, test, now))
    and @on_hand.any((_, entry) => is_waiting(entry, :blank, test, now))
}

pub spec fn Lab.is_unstarted(self, number: BatchNumber, analyst: Name) -> Bool {
  @open_batches.get(number) is some(batch)
    and batch.order.analyst == analyst
    and batch.started is none
}

pub spec fn Lab.can_start(self, number: BatchNumber, analyst: Name, now: Moment) -> Bool {
  @open_batches.get(number) is some(batch)
    and batch.order.analyst == analyst
    and batch.can_start(now)
}

pub spec fn Lab.can_finish(self, number: BatchNumber, analyst: Name, now: Moment) -> Bool {
  @open_batches.get(number) is some(batch)
    and batch.order.analyst == analyst
    and batch.can_finish(now)
}

// The limits are README.md's, and are written out so that they check the constants.
pub spec fn Lab.can_receive(self, delivery: [Bottle]) -> Bool {
  @are_labels_new(delivery)
    and @on_hand.size + delivery.size <= 50_000
    and @on_hand.size + @retired.size + delivery.size <= 1_000_000
}

spec fn Lab.are_labels_new(self, delivery: [Bottle]) -> Bool {
  bottles.has_no_label_twice(delivery) and every bottle in delivery {
    not @on_hand.has(bottle.label) and not @retired.has(bottle.label)
  }
}

pub fn Lab.new() -> Lab { Lab {} }

// Takes in all of a delivery, or none of it.
pub fn Lab.receive(edit self, delivery: [Bottle], holding_times: HoldingTimes) {
  claim if fails { identical(self, old self) }
  claim succeeds == (old self).can_receive(delivery)
  claim if succeeds {
    every bottle in delivery {
      @on_hand.get(bottle.label) == Entry { bottle, place: :pending }
    }
  }

  claim if succeeds {
    every bottle in delivery {
      if holding_times.get(bottle.test) is some(time) { @received_under.get(bottle.label) == time }
    }
  }

  claim every label, entry in old @on_hand { @on_hand.get(label) == entry }
  claim every label, entry in @on_hand { (old @on_hand).has(label) or delivery.has(entry.bottle) }

  @check_labels_are_new(delivery)
  if @on_hand.size + delivery.size > max_on_hand { fail Refusal.too_many_on_hand }
  if @on_hand.size + @retired.size + delivery.size > max_labels { fail Refusal.too_many_labels }
  put_all(edit @on_hand, delivery, :pending)
  for bottle in delivery {
    if holding_times.get(bottle.test) is some(time) { @received_under[bottle.label] = time }
  }
}

fn Lab.check_labels_are_new(self, delivery: [Bottle]) {
  claim succeeds == @are_labels_new(delivery)

  var labels = Set<Name>()
  for bottle in delivery {
    if @is_used(bottle.label) or not labels.add(bottle.label) {
      fail Refusal.label_in_use(bottle.label)
    }
  }
}

fn Lab.is_used(self, label: Name) -> Bool { @on_hand.has(label) or @retired.has(label) }

spec fn are_labels_unique(list: [Bottle]) -> Bool {
  every one in list {
    every other in list {
      if one.label == other.label { one == other }
    }
  }
}

fn put_all(edit on_hand: Map<Name, Entry>, list: [Bottle], place: Place) {
  proved require are_labels_unique(list)
  claim every bottle in list { on_hand.get(bottle.label) == Entry { bottle, place } }
  claim every label: Name {
    list.any(bottle => bottle.label == label) or on_hand.get(label) == (old on_hand).get(label)
  }

  for bottle in list { on_hand[bottle.label] = Entry { bottle, place } }
}

// Forms the next batch for `order`, and takes its bottles out of the queue.
pub fn Lab.dispatch(edit self, order: Order, now: Moment) -> (BatchNumber, Batch) {
  claim if fails { identical(self, old self) }
  claim succeeds == (old self).can_form_batch(order.test, now)
  claim if succeeds {
    result.1.order == order
      and result.1.formed == now
      and @open_batches.get(result.0) == result.1
      and not (old @open_batches).has(result.0)
  }

  // The batch's bottles were all waiting, and every other bottle stays where it was.
  claim if succeeds {
    every label, entry in old @on_hand {
      if result.1.holds(entry.bottle) {
        entry.place is :pending and @on_hand.get(label)?.place == :in_batch(result.0)
      } else {
        @on_hand.get(label) == entry
      }
    }
  }

  // A sample that was waiting is only left out if the rack is full of samples that expire no later
  // than it does.
  claim if succeeds {
    every _, left in old @on_hand {
      if is_waiting(left, :sample, order.test, now) and not result.1.samples.has(left.bottle) {
        result.1.samples.size == order.rack - 2
          and every sample in result.1.samples { sample.expires <= left.bottle.expires }
      }
    }
  }

  // The blank is the one that expires soonest.
  claim if succeeds {
    every _, other in old @on_hand {
      if is_waiting(other, :blank, order.test, now) {
        result.1.blank.expires <= other.bottle.expires
      }
    }
  }

  pending = @pending(now)
  batch = batches.form(order, pending, now) else fail Refusal.nothing_to_dispatch
  @batch_count = @batch_count.checked_add(1) else out_of_batch_numbers()
  number = BatchNumber(@batch_count)
  put_all(edit @on_hand, batch.bottles(), :in_batch(number))
  prove every label, entry in @on_hand {
    (old @on_hand).get(label) == entry
      or (entry.place == :in_batch(number)
        and (batch.blank == entry.bottle or batch.samples.has(entry.bottle)))
  }

  prove not @open_batches.has(number)
  @open_batches[number] = batch
  (number, batch)
}

fn out_of_batch_numbers() -> never { panic("no lab forms 2^63 batches") }

// Records that a batch's run has begun, and sets aside the samples that were spoiled before it.
pub fn Lab.start_batch(edit self, number: BatchNumber, analyst: Name, now: Moment) -> Batch {
  claim if fails { identical(self, old self) }
  claim succeeds == (old self).can_start(number, analyst, now)
  claim if succeeds {
    (old @open_batches).get(number) is some(loaded)
      and result.is_start_of(loaded, now)
      and @open_batches.get(number) == result
  }

  claim every other: BatchNumber {
    other == number or @open_batches.get(other) == (old @open_batches).get(other)
  }

  claim if succeeds {
    every label, entry in old @on_hand {
      @on_hand.get(label)?.place
        == if entry.place != :in_batch(number) {
          entry.place
        } else if not entry.bottle.is_good(now) {
          :set_aside
        } else {
          :started(number)
        }
    }
  }

  batch = start_or_refuse(number, @unstarted_batch_held_by(number, analyst), now)
  skipped = batch.skipped()
  held = batch.held()
  prove every bottle in skipped { is_at(@on_hand, bottle, :in_batch(number)) }
  prove every bottle in held { is_at(@on_hand, bottle, :in_batch(number)) }
  prove every _, entry in @on_hand {
    if entry.place == :in_batch(number) {
      if entry.bottle.is_good(now) { held.has(entry.bottle) } else { skipped.has(entry.bottle) }
    }
  }

  put_all(edit @on_hand, skipped, :set_aside)
  put_all(edit @on_hand, held, :started(number))
  @open_batches[number] = batch
  batch
}

fn start_or_refuse(number: BatchNumber, loaded: Batch, now: Moment) -> Batch {
  if loaded.has_broken_control() { fail Refusal.lapsed(number, :breakage) }
  loaded.started_at(now) else fail Refusal.lapsed(number, :expiry)
}

// Records that a batch was run. The bottles that it holds are gone for good.
pub fn Lab.finish_run(edit self, number: BatchNumber, analyst: Name, now: Moment) {
  claim if fails { identical(self, old self) }
  claim succeeds == (old self).can_finish(number, analyst, now)

  // This refusal advises a start, so it's only given if one would succeed.
  claim if fails :not_started(_, _) { (old self).can_start(number, analyst, now) }

  claim if succeeds {
    every label, entry in old @on_hand {
      if entry.place == :in_batch(number) or entry.place == :started(number) {
        @retired.get(label) == :run(number)
      } else {
        @on_hand.get(label) == entry
      }
    }
  }

  claim if succeeds {
    (old @open_batches).get(number) is some(batch)
      and @runs.get(number) is some(run)
      and run.batch.is_start_of(batch, batch.started else now)
      and run.done == now
  }

  claim every other, _ in @runs { other == number or (old @runs).has(other) }

  loaded = @batch_held_by(number, analyst)
  batch = loaded.as_run(now) else {
    _ = start_or_refuse(number, loaded, now)
    fail Refusal.not_started(number, if loaded.has_broken() { :breakage } else { :expiry })
  }

  held = batch.held()
  spec place = place_in(number, @open_batches[number])
  prove every bottle in held { is_at(@on_hand, bottle, place) }
  prove every _, entry in @on_hand {
    if entry.place == :in_batch(number) or entry.place == :started(number) {
      held.has(entry.bottle)
    }
  }

  retire_all(edit @on_hand, edit @retired, held, :run(number))
  for bottle in held { @received_under.swap_remove(bottle.label) }
  @open_batches.swap_remove(number)
  @runs[number] = Run { batch, done: now }
}

fn retire_all(
  edit on_hand: Map<Name, Entry>,
  edit retired: Map<Name, Fate>,
  list: [Bottle],
  fate: Fate,
) {
  claim every label: Name {
    if list.any(bottle => bottle.label == label) {
      not on_hand.has(label) and retired.get(label) == fate
    } else {
      on_hand.get(label) == (old on_hand).get(label)
        and retired.get(label) == (old retired).get(label)
    }
  }

  for bottle in list {
    on_hand.swap_remove(bottle.label)
    retired[bottle.label] = fate
  }
}

// Puts the bottles of an unrun batch back in the queue, and returns them.
pub fn Lab.return_batch(edit self, number: BatchNumber, analyst: Name) -> List<Bottle> {
  claim if fails { identical(self, old self) }
  claim succeeds == (old self).is_unstarted(number, analyst)
  claim if succeeds {
    every label, entry in old @on_hand {
      @on_hand.get(label)?.place
        == if entry.place == :in_batch(number) { :pending } else { entry.place }
    }
  }

  // The answer lists the batch's bottles, and no others.
  claim if succeeds {
    (old @open_batches).get(number) is some(batch) and result == batch.samples + [batch.blank]
  }

  returned = @unstarted_batch_held_by(number, analyst).bottles()
  put_all(edit @on_hand, returned, :pending)
  @open_batches.swap_remove(number)
  returned
}

// The name is checked so that a mistyped number can't return a batch that someone else is running.
fn Lab.batch_held_by(self, number: BatchNumber, analyst: Name) -> read Batch {
  batch = @open_batches.get(number) else fail Refusal.not_open(number)
  if batch.order.analyst != analyst { fail Refusal.not_yours(number) }
  batch
}

fn Lab.unstarted_batch_held_by(self, number: BatchNumber, analyst: Name) -> read Batch {
  batch = @batch_held_by(number, analyst)
  if batch.started is not none { fail Refusal.already_started(number) }
  batch
}

// Takes the lapsed bottles out of the queue for good, even if the clock is later put back.
pub fn Lab.set_aside_lapsed(edit self, now: Moment) {
  claim every label, entry in old @on_hand {
    @on_hand.get(label)?.place
      == if entry.place is :pending and entry.bottle.expires <= now {
        :set_aside
      } else {
        entry.place
      }
  }

  for _, edit entry in @on_hand {
    if entry.is_overdue(now) { entry.place = :set_aside }
  }
}

// Marks a bottle as broken for good, which puts it on the lapsed list. One that's in a
// batch stays there until the batch is started or returned.
pub fn Lab.report_broken(edit self, label: Name, now: Moment) {
  claim if fails { identical(self, old self) }
  claim succeeds == (old self).can_report_broken(label, now)
  claim if succeeds {
    every other, entry in old @on_hand {
      @on_hand.get(other) == Entry { bottle: entry.bottle.after_report(label), place: entry.place }
    }
  }

  claim if succeeds {
    every number, before in old @open_batches {
      @open_batches.get(number) is some(batch)
        and if (old @on_hand)[label].place == :in_batch(number) {
          batch.is_after_report(before, label)
        } else {
          batch == before
        }
    }
  }

  claim every number, _ in @open_batches { (old @open_batches).has(number) }

  if @retired.has(label) { fail Refusal.too_late_to_report(label) }
  edit entry = @on_hand.get(label) else fail Refusal.unknown_label(label)
  if entry.place is :started(_) or entry.needs_recollection(now) {
    fail Refusal.too_late_to_report(label)
  }

  entry.bottle.is_broken = true
  if entry.place is :in_batch(number) { @open_batches[number].mark_broken(label) }
}

// Takes a bottle off the lapsed list.
pub fn Lab.clear_bottle(edit self, label: Name, now: Moment) {
  claim if fails { identical(self, old self) }
  claim succeeds == (old self).can_clear(label, now)
  claim if succeeds {
    not @on_hand.has(label)
      and @retired.get(label) is some(:cleared(bottle))
      and (old @on_hand).get(label)?.bottle == bottle.value
  }

  claim every other, entry in old @on_hand { other == label or @on_hand.get(other) == entry }
  claim every other, _ in @retired { other == label or (old @retired).has(other) }

  @retired[label] = :cleared(Box.of(@bottle_to_clear(label, now)))
  @on_hand.swap_remove(label)
  @received_under.swap_remove(label)
}

fn Lab.bottle_to_clear(self, label: Name, now: Moment) -> read Bottle {
  entry = @on_hand.get(label) else fail Refusal.not_lapsed(label)
  if not entry.needs_recollection(now) { fail Refusal.not_lapsed(label) }
  if entry.place is :in_batch(number) { fail Refusal.still_in_batch(label, number) }
  entry.bottle
}

// Returns the tests for which `dispatch` would succeed.
pub fn Lab.ready_tests(self, now: Moment) -> Set<Name> {
  claim every test: Name { result.has(test) == @can_form_batch(test, now) }

  var with_sample = Set<Name>(), with_blank = Set<Name>()
  for _, entry in @on_hand {
    invariant every test: Name {
      with_sample.has(test) == any label, seen in @on_hand {
        not _rest.has(label) and is_waiting(seen, :sample, test, now)
      }
    }

    invariant every test: Name {
      with_blank.has(test) == any label, seen in @on_hand {
        not _rest.has(label) and is_waiting(seen, :blank, test, now)
      }
    }

    if not entry.is_usable(now) { continue }
    edit tests = if entry.bottle.kind is :sample { with_sample } else { with_blank }
    if not tests.has(entry.bottle.test) { tests.add(entry.bottle.test) }
  }

  with_sample.intersection(with_blank)
}

// Returns the bottles that a batch could still take, in no particular order.
pub fn Lab.pending(self, now: Moment) -> List<Bottle> {
  claim every _, entry in @on_hand {
    if entry.place is :pending and entry.bottle.is_good(now) { result.has(entry.bottle) }
  }

  claim every bottle in result {
    @on_hand.get(bottle.label) == Entry { bottle, place: :pending } and bottle.is_good(now)
  }

  claim bottles.has_no_label_twice(result)

  @on_hand.filter_map((_, entry) => if entry.is_usable(now) { entry.bottle } else { none })
}

// Returns the bottles that lapsed or broke before they could be run, in no particular order.
pub fn Lab.lapsed(self, now: Moment) -> List<Bottle> {
  claim every _, entry in @on_hand {
    if is_on_lapsed_list(entry, now) { result.has(entry.bottle) }
  }

  claim every bottle in result {
    @on_hand.get(bottle.label) is some(entry)
      and entry.bottle == bottle
      and is_on_lapsed_list(entry, now)
  }

  claim bottles.has_no_label_twice(result)

  @on_hand.filter_map((_, entry) => if entry.needs_recollection(now) { entry.bottle } else { none })
}

pub fn Lab.list_sizes(self, now: Moment) -> ListSizes {
  ListSizes {
    pending: @on_hand.count((_, entry) => entry.is_usable(now)),
    lapsed: @on_hand.count((_, entry) => entry.needs_recollection(now)),
    batches: @open_batches.size,
    on_hand: @on_hand.size,
  }
}

// Whether a bottle has started, or a batch that was unstarted has been started or closed. It's also
// true if that could come of starting the batches in `starting`, of which one may not be formed
// yet.
pub fn Lab.may_have_moved_on(self, subject: Subject, starting: [BatchNumber]) -> Bool {
  if starting.any(number => Int(number) > @batch_count) { return true }
  match subject {
    :bottle(label) => match @on_hand.get(label)?.place {
      some(:started(_)) => true
      some(:in_batch(number)) => starting.has(number)
      some(:pending | :set_aside) => false
      none => @retired.get(label) is some(:run(_))
    }
    :batch(number) => starting.has(number)
      or not (@open_batches.get(number) is some(batch) and batch.started is none)
  }
}

pub fn Lab.has_overdue(self, now: Moment) -> Bool {
  claim result
    == any _, entry in @on_hand { entry.place is :pending and entry.bottle.expires <= now }

  @on_hand.any((_, entry) => entry.is_overdue(now))
}

fn Entry.is_usable(self, now: Moment) -> Bool { @place is :pending and not @bottle.is_spoiled(now) }

// An overdue bottle has lapsed, but is yet to be set aside.
fn Entry.is_overdue(self, now: Moment) -> Bool { @place is :pending and @bottle.has_lapsed(now) }

fn Entry.needs_recollection(self, now: Moment) -> Bool {
  match @place {
    :pending | :in_batch(_) => @bottle.is_spoiled(now)
    :started(_) => false
    :set_aside => true
  }
}
