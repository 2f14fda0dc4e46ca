// What can be asked of the Lab without changing it.
part query_proofs

import ./answers { Answer }
import ./batches { BatchNumber, Heading }
import ./bottles { Bottle, Name }
import ./commands
import ./holding { Misfit }
import ./intake { HoldingTimes }
import ./lab { Entry, Lab, ListSizes }
import ./lapses { Doubts }
import ./refusal { Refusal }
import ./requests { Question }
import ./traces

// The first is a client's, and the server asks the others for itself.
pub type Query =
  | question(Question, now: Moment)
  | list_sizes(now: Moment)
  | outlook(now: Moment)
  | misfit(HoldingTimes, now: Moment)
  | peek_for_starts(Doubts, starting: List<BatchNumber>)
  | started_among(labels: List<Name>)

// The library takes one type for the results of all queries. Each has a function in engine.stet
// that unwraps its own, so no other code sees this.
pub type Finding =
  | answer(Answer)
  | refusal(Refusal)
  | list_sizes(ListSizes)
  | outlook(Outlook)
  | misfit(Misfit?)
  | may_have_started(Bool)
  | started(labels: List<Name>)

// What the background work needs to know.
pub data Outlook { ready_tests: Set<Name>, has_overdue: Bool }

pub fn look_up(state: Lab, query: Query) -> Finding {
  claim never panics

  claim if query is :question(question, now) {
    match result {
      :answer(given) => answer(state, question, now) returns given
      :refusal(refusal) => answer(state, question, now) fails refusal
      else => false
    }
  }

  claim if query is :misfit(holding_times, now) {
    result is :misfit(found)
      and (found is none)
        == every _, entry in state.on_hand { holding.fits(state, entry, holding_times, now) }
  }

  claim if query is :outlook(now) {
    result is :outlook(outlook)
      and (every test: Name {
        outlook.ready_tests.has(test) == state.can_form_batch(test, now)
      })
      and outlook.has_overdue == state.has_overdue(now)
  }

  match query {
    :question(question, now) =>
      :answer(answer(state, question, now) catch refusal { return :refusal(refusal) })
    :list_sizes(now) => :list_sizes(state.list_sizes(now))
    :outlook(now) =>
      :outlook(Outlook { ready_tests: state.ready_tests(now), has_overdue: state.has_overdue(now) })
    :misfit(holding_times, now) => :misfit(holding.longest_misfit(state, holding_times, now))
    :peek_for_starts(doubts, starting) =>
      :may_have_started(lapses.may_have_started(state, doubts, starting))
    :started_among(labels) => :started(lapses.started_among(state, labels))
  }
}

// Whether `list` has each wanted bottle once, and no others.
spec fn lists_exactly(list: [Bottle], state: Lab, is_wanted: fn(Entry) -> Bool) -> Bool {
  bottles.has_no_label_twice(list)
    and (every _, entry in state.on_hand {
      if is_wanted(entry) { list.has(entry.bottle) }
    })
    and every bottle in list {
      state.on_hand.get(bottle.label) is some(entry) and entry.bottle == bottle and is_wanted(entry)
    }
}

fn answer(state: Lab, question: Question, now: Moment) -> Answer {
  claim never panics

  claim if question is :pending {
    succeeds
      and result is :bottles(list)
      and lists_exactly(list, state, entry => entry.place is :pending and entry.bottle.is_good(now))
  }

  claim if question is :lapsed {
    succeeds
      and result is :lapsed(list)
      and lists_exactly(list, state, entry => lab.is_on_lapsed_list(entry, now))
  }

  claim if question is :open_batches {
    succeeds
      and result is :batches(list)
      and list.size == state.open_batches.size
      and (every number, batch in state.open_batches {
        list.has(Heading {
          number,
          order: batch.order,
          expires: batch.expires(),
          started: batch.started,
        })
      })
      and every heading in list {
        state.open_batches.get(heading.number) is some(batch)
          and heading.order == batch.order
          and heading.expires == batch.expires()
          and heading.started == batch.started
      }
  }

  claim if question is :show(number) {
    match state.open_batches.get(number) {
      some(batch) => succeeds and result == :batch(number, batch)
      none => fails :not_open(named) and named == number
    }
  }

  // Every label that was ever received can be traced.
  claim if question is :trace(label) {
    if state.on_hand.has(label) or state.retired.has(label) {
      succeeds and result is :trace(found) and traces.is_true(found, state, label)
    } else {
      fails :unknown_label(named) and named == label
    }
  }

  match question {
    :pending => :bottles(state.pending(now))
    :lapsed => :lapsed(state.lapsed(now))
    :open_batches => :batches(state.open_batches.map((number, batch) => batch.heading(number)))
    :show(number) =>
      :batch(number, state.open_batches.get(number) else fail Refusal.not_open(number))
    :trace(label) => :trace(traces.find(state, label) else fail Refusal.unknown_label(label))
  }
}
