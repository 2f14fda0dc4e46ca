// The lists of bottles that a client can ask for.
part of lab

// How many lines there are in each of the lists that a client can ask for, and how many bottles
// there are in all.
pub data ListSizes { pending: Int, lapsed: Int, batches: Int, on_hand: Int }

pub spec fn is_on_lapsed_list(entry: Entry, now: Moment) -> Bool {
  entry.place is :set_aside
    or (entry.place is :pending | :in_batch(_) and not entry.bottle.is_good(now))
}

// Returns the bottles that a batch could still take, in no particular order.
pub fn Lab.pending(self, now: Moment) -> List<Bottle> {
  claim every _, entry in @on_hand {
    if entry.place is :pending and entry.bottle.is_good(now) { result.has(entry.bottle) }
  }

  claim every bottle in result {
    @on_hand.get(bottle.label) == Entry { bottle, place: :pending } and bottle.is_good(now)
  }

  claim bottles.has_no_label_twice(result)

  @on_hand.filter_map((_, entry) => if entry.is_usable(now) { entry.bottle } else { none })
}

// Returns the bottles that lapsed or broke before they could be run, in no particular order.
pub fn Lab.lapsed(self, now: Moment) -> List<Bottle> {
  claim every _, entry in @on_hand {
    if is_on_lapsed_list(entry, now) { result.has(entry.bottle) }
  }

  claim every bottle in result {
    @on_hand.get(bottle.label) is some(entry)
      and entry.bottle == bottle
      and is_on_lapsed_list(entry, now)
  }

  claim bottles.has_no_label_twice(result)

  @on_hand.filter_map((_, entry) => if entry.needs_recollection(now) { entry.bottle } else { none })
}

pub fn Lab.list_sizes(self, now: Moment) -> ListSizes {
  ListSizes {
    pending: @on_hand.count((_, entry) => entry.is_usable(now)),
    lapsed: @on_hand.count((_, entry) => entry.needs_recollection(now)),
    batches: @open_batches.size,
    on_hand: @on_hand.size,
  }
}
