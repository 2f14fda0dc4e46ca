// Forms batches from the bottles that are waiting.
part of lab

pub spec fn is_waiting(entry: Entry, kind: Kind, test: Name, now: Moment) -> Bool {
  entry.place is :pending and batches.is_eligible(entry.bottle, kind, test, now)
}

pub spec fn Lab.can_form_batch(self, test: Name, now: Moment) -> Bool {
  @on_hand.any((_, entry) => is_waiting(entry, :sample, test, now))
    and @on_hand.any((_, entry) => is_waiting(entry, :blank, test, now))
}

// Forms the next batch for `order`, and takes its bottles out of the queue.
pub fn Lab.dispatch(edit self, order: Order, now: Moment) -> (BatchNumber, Batch) {
  claim if fails { identical(self, old self) }
  claim succeeds == (old self).can_form_batch(order.test, now)
  claim if succeeds {
    result.1.order == order
      and result.1.formed == now
      and @open_batches.get(result.0) == result.1
      and not (old @open_batches).has(result.0)
  }

  // The batch's bottles were all waiting, and every other bottle stays where it was.
  claim if succeeds {
    every label, entry in old @on_hand {
      if result.1.holds(entry.bottle) {
        entry.place is :pending and @on_hand.get(label)?.place == :in_batch(result.0)
      } else {
        @on_hand.get(label) == entry
      }
    }
  }

  // A sample that was waiting is only left out if the rack is full of samples that expire no later
  // than it does.
  claim if succeeds {
    every _, left in old @on_hand {
      if is_waiting(left, :sample, order.test, now) and not result.1.samples.has(left.bottle) {
        result.1.samples.size == order.rack - 2
          and every sample in result.1.samples { sample.expires <= left.bottle.expires }
      }
    }
  }

  // The blank is the one that expires soonest.
  claim if succeeds {
    every _, other in old @on_hand {
      if is_waiting(other, :blank, order.test, now) {
        result.1.blank.expires <= other.bottle.expires
      }
    }
  }

  pending = @pending(now)
  batch = batches.form(order, pending, now) else fail Refusal.nothing_to_dispatch
  @batch_count = @batch_count.checked_add(1) else out_of_batch_numbers()
  number = BatchNumber(@batch_count)
  put_all(edit @on_hand, batch.bottles(), :in_batch(number))
  prove every label, entry in @on_hand {
    (old @on_hand).get(label) == entry
      or (entry.place == :in_batch(number)
        and (batch.blank == entry.bottle or batch.samples.has(entry.bottle)))
  }

  prove not @open_batches.has(number)
  @open_batches[number] = batch
  (number, batch)
}

fn out_of_batch_numbers() -> never { panic("no lab forms 2^63 batches") }

// Returns the tests for which `dispatch` would succeed.
pub fn Lab.ready_tests(self, now: Moment) -> Set<Name> {
  claim every test: Name { result.has(test) == @can_form_batch(test, now) }

  var with_sample = Set<Name>(), with_blank = Set<Name>()
  for _, entry in @on_hand {
    invariant every test: Name {
      with_sample.has(test) == any label, seen in @on_hand {
        not _rest.has(label) and is_waiting(seen, :sample, test, now)
      }
    }

    invariant every test: Name {
      with_blank.has(test) == any label, seen in @on_hand {
        not _rest.has(label) and is_waiting(seen, :blank, test, now)
      }
    }

    if not entry.is_usable(now) { continue }
    edit tests = if entry.bottle.kind is :sample { with_sample } else { with_blank }
    if not tests.has(entry.bottle.test) { tests.add(entry.bottle.test) }
  }

  with_sample.intersection(with_blank)
}
