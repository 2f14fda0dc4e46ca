// What can be asked of the Lab without changing it.
part query_proofs

import ./answers { Answer }
import ./batches { BatchNumber, Heading }
import ./bottles { Bottle, Name }
import ./commands
import ./holding
import ./intake { HoldingTimes }
import ./lab { Entry, Lab, Subject }
import ./traces

pub type Query =
  | pending(now: Moment)
  | lapsed(now: Moment)
  | open_batches
  | show(BatchNumber)
  | trace(label: Name)
  | list_sizes(now: Moment)
  | outlook(now: Moment)
  | misfit(HoldingTimes, now: Moment)
  | moved_on(List<Subject>, starting: List<BatchNumber>, waits_for_disk: Bool)

// What the background work needs to know.
pub data Outlook { ready_tests: Set<Name>, has_overdue: Bool }

// Whether `list` has each wanted bottle once, and no others.
spec fn lists_exactly(list: [Bottle], state: Lab, is_wanted: fn(Entry) -> Bool) -> Bool {
  bottles.has_no_label_twice(list)
    and (every _, entry in state.on_hand {
      if is_wanted(entry) { list.has(entry.bottle) }
    })
    and every bottle in list {
      state.on_hand.get(bottle.label) is some(entry) and entry.bottle == bottle and is_wanted(entry)
    }
}

pub fn answer(state: Lab, query: Query) -> Answer {
  claim never panics

  claim if query is :pending(now) {
    result is :bottles(list)
      and lists_exactly(list, state, entry => entry.place is :pending and entry.bottle.is_good(now))
  }

  claim if query is :lapsed(now) {
    result is :lapsed(list)
      and lists_exactly(list, state, entry => lab.is_on_lapsed_list(entry, now))
  }

  claim if query is :open_batches {
    result is :batches(list)
      and list.size == state.open_batches.size
      and (every number, batch in state.open_batches {
        list.has(Heading {
          number,
          order: batch.order,
          expires: batch.expires(),
          started: batch.started,
        })
      })
      and every heading in list {
        state.open_batches.get(heading.number) is some(batch)
          and heading.order == batch.order
          and heading.expires == batch.expires()
          and heading.started == batch.started
      }
  }

  claim if query is :show(number) {
    match state.open_batches.get(number) {
      some(batch) => result == :batch(number, batch)
      none => result == :no_batch(number)
    }
  }

  // Every label that was ever received can be traced.
  claim if query is :trace(label) {
    if state.on_hand.has(label) or state.retired.has(label) {
      result is :trace(found) and traces.is_true(found, state, label)
    } else {
      result == :no_trace(label)
    }
  }

  claim if query is :misfit(holding_times, now) {
    result is :misfit(found)
      and (found is none)
        == every _, entry in state.on_hand { holding.fits(state, entry, holding_times, now) }
  }

  claim if query is :outlook(now) {
    result is :outlook(outlook)
      and (every test: Name {
        outlook.ready_tests.has(test) == state.can_form_batch(test, now)
      })
      and outlook.has_overdue == state.has_overdue(now)
  }

  match query {
    :pending(now) => :bottles(state.pending(now))
    :lapsed(now) => :lapsed(state.lapsed(now))
    :open_batches => :batches(state.open_batches.map((number, batch) => batch.heading(number)))
    :show(number) => :batch(number, state.open_batches.get(number) else return :no_batch(number))
    :trace(label) => :trace(traces.find(state, label) else return :no_trace(label))
    :list_sizes(now) => :list_sizes(state.list_sizes(now))
    :outlook(now) =>
      :outlook(Outlook { ready_tests: state.ready_tests(now), has_overdue: state.has_overdue(now) })
    :misfit(holding_times, now) => :misfit(holding.longest_misfit(state, holding_times, now))
    :moved_on(subjects, starting, _) =>
      :moved_on(subjects.filter(subject => state.may_have_moved_on(subject, starting)))
  }
}
