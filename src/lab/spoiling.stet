// Sets lapsed bottles aside, marks broken ones, and clears both from the lapsed list.
part of lab

pub spec fn Lab.can_report_broken(self, label: Name, now: Moment) -> Bool {
  @on_hand.get(label) is some(entry)
    and entry.place is :pending | :in_batch(_)
    and entry.bottle.is_good(now)
}

pub spec fn Lab.can_clear(self, label: Name, now: Moment) -> Bool {
  @on_hand.get(label) is some(entry)
    and is_on_lapsed_list(entry, now)
    and entry.place is not :in_batch(_)
}

pub fn Lab.has_overdue(self, now: Moment) -> Bool {
  claim result
    == any _, entry in @on_hand { entry.place is :pending and entry.bottle.expires <= now }

  @on_hand.any((_, entry) => entry.is_overdue(now))
}

// An overdue bottle has lapsed, but is yet to be set aside.
fn Entry.is_overdue(self, now: Moment) -> Bool { @place is :pending and @bottle.has_lapsed(now) }

// Takes the lapsed bottles out of the queue for good, even if the clock is later put back.
pub fn Lab.set_aside_lapsed(edit self, now: Moment) {
  claim every label, entry in old @on_hand {
    @on_hand.get(label)?.place
      == if entry.place is :pending and entry.bottle.expires <= now {
        :set_aside
      } else {
        entry.place
      }
  }

  for _, edit entry in @on_hand {
    if entry.is_overdue(now) { entry.place = :set_aside }
  }
}

// Marks a bottle as broken for good, which puts it on the lapsed list. One that's in a
// batch stays there until the batch is started or returned.
pub fn Lab.report_broken(edit self, label: Name, now: Moment) {
  claim if fails { identical(self, old self) }
  claim succeeds == (old self).can_report_broken(label, now)
  claim if succeeds {
    every other, entry in old @on_hand {
      @on_hand.get(other) == Entry { bottle: entry.bottle.after_report(label), place: entry.place }
    }
  }

  claim if succeeds {
    every number, before in old @open_batches {
      @open_batches.get(number) is some(batch)
        and if (old @on_hand)[label].place == :in_batch(number) {
          batch.is_after_report(before, label)
        } else {
          batch == before
        }
    }
  }

  claim every number, _ in @open_batches { (old @open_batches).has(number) }

  if @retired.has(label) { fail Refusal.too_late_to_report(label) }
  edit entry = @on_hand.get(label) else fail Refusal.unknown_label(label)
  if entry.place is :started(_) or entry.needs_recollection(now) {
    fail Refusal.too_late_to_report(label)
  }

  entry.bottle.is_broken = true
  if entry.place is :in_batch(number) { @open_batches[number].mark_broken(label) }
}

// Takes a bottle off the lapsed list.
pub fn Lab.clear_bottle(edit self, label: Name, now: Moment) {
  claim if fails { identical(self, old self) }
  claim succeeds == (old self).can_clear(label, now)
  claim if succeeds {
    not @on_hand.has(label)
      and @retired.get(label) is some(:cleared(bottle))
      and (old @on_hand).get(label)?.bottle == bottle.value
  }

  claim every other, entry in old @on_hand { other == label or @on_hand.get(other) == entry }
  claim every other, _ in @retired { other == label or (old @retired).has(other) }

  @retired[label] = :cleared(Box.of(@bottle_to_clear(label, now)))
  @on_hand.swap_remove(label)
  @received_under.swap_remove(label)
}

fn Lab.bottle_to_clear(self, label: Name, now: Moment) -> read Bottle {
  entry = @on_hand.get(label) else fail Refusal.not_lapsed(label)
  if not entry.needs_recollection(now) { fail Refusal.not_lapsed(label) }
  if entry.place is :in_batch(number) { fail Refusal.still_in_batch(label, number) }
  entry.bottle
}
