// Proves that the lists and the traces agree with each other, and with the rules.
part of queries

// Returns none if the question is refused.
spec fn answer_to(state: Lab, question: Question, now: Moment) -> Answer? {
  if look_up(state, :question(question, now)) is :answer(given) { given } else { none }
}

// Nobody loses track of a bottle: it's on exactly one of the three lists that a client can ask for.
// But one that's spoiled in an unstarted batch is both in that batch and on the lapsed list.
pub proof fn each_bottle_is_listed_once(state: Lab, label: Name, now: Moment) {
  require state.on_hand.has(label)
  claim answer_to(state, :pending, now) is some(:bottles(pending))
    and answer_to(state, :lapsed, now) is some(:lapsed(lapsed))
    and answer_to(state, :open_batches, now) is some(:batches(out))
    and {
      Entry { bottle, place } = state.on_hand[label]
      is_out = out.any(heading => state.open_batches.get(heading.number)?.holds(bottle) == true)
      places = [pending.has(bottle), lapsed.has(bottle), is_out]
      if place is :in_batch(_) and not bottle.is_good(now) {
        places == [false, true, true]
      } else {
        places.count_of(true) == 1
      }
    }
}

// A trace says that a bottle is pending, or else lapsed or broken, exactly when it's on that list.
pub proof fn a_trace_agrees_with_the_lists(state: Lab, label: Name, now: Moment) {
  claim if answer_to(state, :trace(label), now) is some(:trace(found)) {
    answer_to(state, :pending, now) is some(:bottles(pending))
      and answer_to(state, :lapsed, now) is some(:lapsed(lapsed))
      and (found.as_of(now) is :pending(_)) == pending.any(bottle => bottle.label == label)
      and (found.as_of(now) is :lapsed(_) | :broken(_))
        == lapsed.any(bottle => bottle.label == label)
  }
}

// An auditor is never shown a bottle that started at or after the moment that it lapsed.
pub proof fn nothing_starts_late(state: Lab, label: Name, now: Moment) {
  claim match answer_to(state, :trace(label), now) {
    some(:trace(:started(bottle, _, batch))) => batch.started is some(at) and at < bottle.expires
    some(:trace(:run(bottle, _, run))) => run.batch.started is some(at) and at < bottle.expires
    else => true
  }
}

// Nor is one shown a broken bottle as started or run.
pub proof fn nothing_broken_starts(state: Lab, label: Name, now: Moment) {
  claim if answer_to(state, :trace(label), now)
      is some(:trace(:started(bottle, _, _) | :run(bottle, _, _))) {
    not bottle.is_broken
  }
}

// Whatever the clock says, a broken bottle that's on hand is on the list to collect again.
pub proof fn a_broken_bottle_is_collected_again(state: Lab, label: Name, now: Moment) {
  claim if state.on_hand.get(label)?.bottle is some(bottle) and bottle.is_broken {
    answer_to(state, :lapsed, now) is some(:lapsed(lapsed))
      and lapsed.has(bottle)
      and answer_to(state, :trace(label), now) is some(:trace(found))
      and found.as_of(now) == :broken(bottle)
  }
}

// A bottle can be reported broken exactly when it traces as pending or out.
pub proof fn a_report_agrees_with_the_trace(state: Lab, label: Name, now: Moment) {
  claim commands.is_allowed(state, :report_broken(label, now))
    == (answer_to(state, :trace(label), now) is some(:trace(found))
      and found.as_of(now) is :pending(_) | :out(_, _, _))
}
