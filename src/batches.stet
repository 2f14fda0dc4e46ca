// What goes in a batch, and where in the rack. Only `form` makes one.
import bytes { Bytes }
import ./bottles { Bottle, Kind, Name, goes_before, has_no_label_twice }

const control_positions = 2  // the field blank and the duplicate

// A rack needs room for the controls and one sample.
pub type RackSize = Int where control_positions < it <= 2_000

pub type BatchNumber = distinct Int

// What an analyst asks for.
pub data Order { test: Name, rack: RackSize, analyst: Name }

pub type Batch {
  pub readonly order: Order,
  pub readonly formed: Moment,
  pub readonly blank: Bottle,
  pub readonly samples: List<Bottle>,  // as the rack was loaded, including any that were skipped
  pub readonly started: Moment? = none,
}
  claim 1 <= @samples.size <= @order.rack - 2
  claim @blank.kind is :blank and @blank.test == @order.test and @formed < @blank.expires
  claim every sample in @samples {
    sample.kind is :sample and sample.test == @order.test and @formed < sample.expires
  }

  // The order is strict, so no sample is there twice.
  claim every at in 1..@samples.size { goes_before(@samples[at - 1], @samples[at]) }

  // It only starts in time for its blank, and for the sample that's duplicated.
  claim if @started is some(started) {
    started < @blank.expires and started < @samples[@samples.size - 1].expires
  }

  // Nor does it start if either of those is broken.
  claim if @started is not none {
    not @blank.is_broken and not @samples[@samples.size - 1].is_broken
  }

pub Batch is Bytes

// The record of a batch that's done.
pub data Run { batch: Batch, done: Moment }

// What a batch's first line says. A list of these doesn't have to copy the batches' bottles.
pub data Heading { number: BatchNumber, order: Order, expires: Moment, started: Moment? }

pub type Role = blank | sample | skip | duplicate
pub data Position { role: Role, bottle: Bottle }

pub spec fn is_eligible(bottle: Bottle, kind: Kind, test: Name, now: Moment) -> Bool {
  bottle.kind == kind and bottle.test == test and bottle.is_good(now)
}

// Forms a batch from the bottles that expire soonest. Returns none unless `pending` has a sample
// and a blank for the test that aren't spoiled.
pub fn form(order: Order, pending: [Bottle], now: Moment) -> Batch? {
  proved require has_no_label_twice(pending)
  claim (result is not none)
    == (pending.any(bottle => is_eligible(bottle, :sample, order.test, now))
      and pending.any(bottle => is_eligible(bottle, :blank, order.test, now)))

  claim if result is some(batch) {
    batch.order == order
      and batch.formed == now
      and batch.started is none
      and pending.has(batch.blank)
      and every sample in batch.samples { pending.has(sample) }
  }

  // A sample is only left out if the rack is full of samples that expire no later than it does.
  claim if result is some(batch) {
    every left in pending {
      if is_eligible(left, :sample, order.test, now) and not batch.samples.has(left) {
        batch.samples.size == order.rack - 2
          and every sample in batch.samples { sample.expires <= left.expires }
      }
    }
  }

  // The blank is the one that expires soonest.
  claim if result is some(batch) {
    every other in pending {
      if is_eligible(other, :blank, order.test, now) { batch.blank.expires <= other.expires }
    }
  }

  usable = pending.filter(bottle => bottle.test == order.test and not bottle.is_spoiled(now))
  prove has_no_label_twice(usable)
  prove has_no_label_twice(usable.filter(bottle => bottle.kind is :sample))
  blanks = bottles.by_expiry(usable.filter(bottle => bottle.kind is :blank))
  samples = bottles.by_expiry(usable.filter(bottle => bottle.kind is :sample))
  if blanks.is_empty() or samples.is_empty() { return none }

  Batch {
    order,
    formed: now,
    blank: blanks[0],
    samples: samples.first_items(order.rack - control_positions),
  }
}

// Marks the bottle that has this label as broken. It keeps its position.
pub fn Batch.mark_broken(edit self, label: Name) {
  proved require @started is none
  claim @is_after_report(old self, label)

  if @blank.label == label { @blank.is_broken = true }
  for edit sample in @samples {
    if sample.label == label { sample.is_broken = true }
  }
}

pub spec fn Batch.is_after_report(self, before: Batch, label: Name) -> Bool {
  @order == before.order
    and @formed == before.formed
    and @started == before.started
    and @blank == before.blank.after_report(label)
    and @samples.size == before.samples.size
    and every at, sample in before.samples { @samples[at] == sample.after_report(label) }
}

pub fn Batch.has_broken(self) -> Bool {
  @blank.is_broken or @samples.any(sample => sample.is_broken)
}

pub fn Batch.has_broken_control(self) -> Bool { @blank.is_broken or @duplicated().is_broken }

pub spec fn Batch.can_start(self, now: Moment) -> Bool {
  @started is none
    and @blank.is_good(now)
    and (any sample in @samples { sample.is_good(now) })
    and not @samples[@samples.size - 1].is_broken
}

// Returns the batch as it is once it has started. Returns none if it has already, or if its blank
// or its duplicated sample is spoiled. That sample only lapses once all of the others have.
pub fn Batch.started_at(self, now: Moment) -> Batch? {
  claim (result is not none) == @can_start(now)
  claim if result is some(batch) { batch.is_start_of(self, now) }

  if @started is not none { return none }
  if @blank.is_spoiled(now) or @duplicated().is_spoiled(now) { return none }
  Batch { ..self, started: now }
}

pub spec fn Batch.can_finish(self, now: Moment) -> Bool {
  @started is not none or (@blank.is_good(now) and every sample in @samples { sample.is_good(now) })
}

// Returns the batch as it was run, given that it's done now. If it hasn't started, it starts now.
// Returns none if that would leave a bottle out, since the analyst wouldn't be told.
pub fn Batch.as_run(self, now: Moment) -> Batch? {
  claim (result is not none) == @can_finish(now)
  claim if result is some(batch) { batch.is_start_of(self, @started else now) }

  if @started is not none { return self }
  if @samples.any(sample => sample.is_spoiled(now)) { none } else { @started_at(now) }
}

pub spec fn Batch.is_start_of(self, loaded: Batch, now: Moment) -> Bool {
  @started == now
    and @order == loaded.order
    and @formed == loaded.formed
    and @blank == loaded.blank
    and @samples == loaded.samples
}

// A sample that was spoiled by the start has left the batch, though it keeps its position.
pub fn Batch.skips(self, bottle: Bottle) -> Bool {
  claim result == (@started is some(started) and not bottle.is_good(started))

  @started is some(started) and bottle.is_spoiled(started)
}

pub spec fn Batch.holds(self, bottle: Bottle) -> Bool {
  (@blank == bottle or @samples.has(bottle)) and not @skips(bottle)
}

pub spec fn Batch.holds_label(self, label: Name) -> Bool {
  @blank.label == label or any sample in @samples { sample.label == label and not @skips(sample) }
}

// Returns the bottles that were loaded, including any that were skipped.
pub fn Batch.bottles(self) -> List<Bottle> { @samples + [@blank] }

pub fn Batch.held(self) -> List<Bottle> {
  claim every bottle in result { @holds(bottle) }
  claim result.has(@blank) and every sample in @samples { @skips(sample) or result.has(sample) }

  @bottles().filter(bottle => not @skips(bottle))
}

pub fn Batch.held_bottle(self, label: Name) -> read Bottle {
  proved require @holds_label(label)
  claim result.label == label and @holds(result)

  @samples.first_where(sample => sample.label == label and not @skips(sample)) else @blank
}

pub fn Batch.skipped(self) -> List<Bottle> {
  claim every bottle in result { @samples.has(bottle) and @skips(bottle) }
  claim every sample in @samples { not @skips(sample) or result.has(sample) }

  @samples.filter(sample => @skips(sample))
}

// The duplicate is run last, so it's drawn from the sample that has the most time left.
fn Batch.duplicated(self) -> read Bottle {
  claim @samples.has(result) and every sample in @samples { sample.expires <= result.expires }

  @samples[@samples.size - 1]
}

// Returns when the first of its bottles lapses.
pub fn Batch.expires(self) -> Moment {
  claim result <= @blank.expires and every sample in @samples { result <= sample.expires }
  claim result == @blank.expires or any sample in @samples { result == sample.expires }

  var soonest = @blank.expires
  for sample in @samples { soonest = min(soonest, sample.expires) }
  soonest
}

pub fn Batch.heading(self, number: BatchNumber) -> Heading {
  Heading { number, order: @order, expires: @expires(), started: @started }
}

// Returns the rack's contents in the order that they're run.
pub fn Batch.positions(self) -> List<Position> {
  claim result.size <= @order.rack
  claim any position in result { position.role is :blank and position.bottle.kind is :blank }
  claim any position in result {
    position.role is :duplicate and @samples.has(position.bottle)
  }

  claim every sample in @samples {
    result.has(Position { role: if @skips(sample) { :skip } else { :sample }, bottle: sample })
  }

  claim every position in result { position.bottle == @blank or @samples.has(position.bottle) }

  // The blank is first, then each sample has one position, and the duplicate is last.
  claim result.size == @samples.size + 2
  claim result[0] == Position { role: :blank, bottle: @blank }
  claim every at, bottle in @samples {
    result[at + 1] == Position { role: if @skips(bottle) { :skip } else { :sample }, bottle }
  }

  claim result[result.size - 1].role is :duplicate
  claim every sample in @samples { sample.expires <= result[result.size - 1].bottle.expires }

  // No result is put down to the wrong kind of bottle, and only the duplicate repeats a bottle.
  claim every position in result {
    (position.role is :blank) == (position.bottle.kind is :blank)
  }

  claim every later in 0..result.size {
    every earlier in 0..later {
      if result[earlier].bottle == result[later].bottle { result[later].role is :duplicate }
    }
  }

  // Nothing that's run was started late or broken, and the duplicate is of a sample that's run.
  claim if @started is some(started) {
    every position in result { position.role is :skip or position.bottle.is_good(started) }
  }

  claim result.has(Position { role: :sample, bottle: result[result.size - 1].bottle })

  var positions: List<Position> = [Position { role: :blank, bottle: @blank }]
  positions.append(@samples.map(bottle => {
    Position { role: if @skips(bottle) { :skip } else { :sample }, bottle }
  }))

  positions.push(Position { role: :duplicate, bottle: @duplicated() })
  positions
}
