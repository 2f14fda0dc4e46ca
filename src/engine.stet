// Runs commands on the Lab one at a time, and saves each before it's answered. A restart runs the
// saved commands again, so a command that depends on the time carries it.
import bytes { Bytes }
import error
import server/state_machine
import ./batches { Batch, BatchNumber, Heading, Order }
import ./bottles { Bottle, Name }
import ./holding { Misfit }
import ./intake { HoldingTimes }
import ./lab { Entry, Lab, ListSizes, Place, Subject }
import ./refusal { Refusal }
import ./traces { Trace }

pub type Command =
  | receive_timed(List<Bottle>, HoldingTimes)
  | dispatch(Order, now: Moment)
  | start_batch(BatchNumber, analyst: Name, now: Moment)
  | finish_run(BatchNumber, analyst: Name, now: Moment)
  | return_batch(BatchNumber, analyst: Name)
  | set_aside_lapsed(now: Moment)
  | report_broken(label: Name, now: Moment)
  | clear_bottle(label: Name, now: Moment)
  // These are only in the logs of builds that kept no holding times, or no records.
  | receive_untimed(List<Bottle>)
  | finish_unrecorded(BatchNumber, analyst: Name)
  | clear_unrecorded(label: Name, now: Moment)

// An old command keeps the name that it was saved under.
pub Command is Bytes {
  receive_untimed as "receive"
  finish_unrecorded as "finish_batch"
  clear_unrecorded as "clear"
}

pub type Query =
  | pending(now: Moment)
  | lapsed(now: Moment)
  | open_batches
  | show(BatchNumber)
  | trace(label: Name)
  | list_sizes(now: Moment)
  | outlook(now: Moment)
  | misfit(HoldingTimes, now: Moment)
  | moved_on(List<Subject>, starting: List<BatchNumber>, waits_for_disk: Bool)

pub type Answer =
  | done
  | bottles(List<Bottle>)
  | lapsed(List<Bottle>)
  | batch(BatchNumber, Batch)
  | started(BatchNumber, Batch)
  | no_batch(BatchNumber)
  | trace(Trace)
  | no_trace(label: Name)
  | batches(List<Heading>)
  | list_sizes(ListSizes)
  | outlook(Outlook)
  | misfit(Misfit?)
  | moved_on(List<Subject>)

// What the background work needs to know.
pub data Outlook { ready_tests: Set<Name>, has_overdue: Bool }

pub shared port Engine = state_machine.Machine<Lab, Command, Query, Answer, Refusal, Answer>

// Loads the Lab from `folder`, and keeps it there for as long as `serve` runs.
pub fn run(folder: Path, holding_times: HoldingTimes, serve: concurrent fn() fails error.Error) {
  config = state_machine.Config<Command> { may_grow: may_grow }
  state_machine.run(
    Engine,
    folder,
    Lab.new,
    config,
    apply,
    answer,
    serve,
    precheck: (state, command) => holding.refuse_misfits(state, command, holding_times),
    keys: state_machine.Keys<Query, Answer> { changed_by: no_keys, read_by: key_read_by },
  )
}

// A query that reads a key only waits for the commands that change it, and no command changes one.
fn key_read_by(query: Query) -> Text? {
  if query is :moved_on(_, _, false) { "unsaved" } else { none }
}

fn no_keys(_answer: Answer) -> List<Text> { [] }

pub fn execute(take command: Command) -> Answer {
  proved require command is not :dispatch(_, _) | :finish_unrecorded(_, _) | :clear_unrecorded(_, _)
  proved require command is not :receive_untimed(_)

  state_machine.execute(Engine, command)
}

// This is apart from `execute` so that main can limit who calls it.
pub fn dispatch(order: Order, now: Moment) -> (BatchNumber, Batch) {
  :batch(number, batch) = state_machine.execute(Engine, :dispatch(order, now))
    else panic("a dispatch is answered with a batch")
  (number, batch)
}

pub fn look_up(take query: Query) -> Answer { state_machine.look_up(Engine, query) }

// When memory is short, only deliveries are refused, so the queue can still be worked off.
fn may_grow(command: Command) -> Bool { command is :receive_timed(_, _) }

spec fn is_allowed(state: Lab, command: Command) -> Bool {
  match command {
    :receive_timed(delivery, _) | :receive_untimed(delivery) => state.can_receive(delivery)
    :dispatch(order, now) => state.can_form_batch(order.test, now)
    :start_batch(number, analyst, now) => state.can_start(number, analyst, now)
    :finish_run(number, analyst, now) => state.can_finish(number, analyst, now)
    :return_batch(number, analyst) | :finish_unrecorded(number, analyst) =>
      state.is_unstarted(number, analyst)
    :set_aside_lapsed(_) => true
    :report_broken(label, now) => state.can_report_broken(label, now)
    :clear_bottle(label, now) | :clear_unrecorded(label, now) => state.can_clear(label, now)
  }
}

// Where a command leaves a bottle that was on hand, or none if the bottle is then gone.
spec fn place_after(entry: Entry, command: Command, given: Answer) -> Place? {
  Entry { bottle, place } = entry
  match command {
    :dispatch(_, _) if given is :batch(number, batch) and batch.holds(bottle) => :in_batch(number)
    :start_batch(number, _, now) if place == :in_batch(number) => if not bottle.is_good(now) {
      :set_aside
    } else {
      :started(number)
    }
    :finish_run(number, _, _) if place == :in_batch(number) or place == :started(number) => none
    :finish_unrecorded(number, _) if place == :in_batch(number) => none
    :return_batch(number, _) if place == :in_batch(number) => :pending
    :set_aside_lapsed(now) if place is :pending and bottle.expires <= now => :set_aside
    :clear_bottle(label, _) | :clear_unrecorded(label, _) if label == bottle.label => none
    else => place
  }
}

spec fn bottle_after(bottle: Bottle, command: Command) -> Bottle {
  if command is :report_broken(label, _) { bottle.after_report(label) } else { bottle }
}

fn apply(edit state: Lab, command: Command) -> Answer {
  // A panic here would end the server, and again at each start, when the log is run.
  claim never panics except [lab.out_of_batch_numbers]

  claim succeeds == is_allowed(old state, command)
  claim if fails { identical(state, old state) }

  // A command changes the bottles that it's about, and no others. A label that goes is retired.
  claim if succeeds {
    every label, entry in (old state).on_hand {
      match place_after(entry, command, result) {
        some(place) => state.on_hand.get(label)
          == Entry { bottle: bottle_after(entry.bottle, command), place }
        none => not state.on_hand.has(label) and state.retired.has(label)
      }
    }
  }

  // A retired label keeps its fate, and one that was never received stays free.
  claim every label, fate in (old state).retired { state.retired.get(label) == fate }
  claim every label, _ in state.retired {
    (old state).retired.has(label) or (old state).on_hand.has(label)
  }

  // A bottle that goes leaves a record of how, unless the command is from an old log.
  claim every label, entry in (old state).on_hand {
    if state.retired.get(label) is some(fate) {
      match fate {
        :run(number) => command is :finish_run(finished, _, _) and finished == number
        :cleared(bottle) => command is :clear_bottle(_, _) and bottle.value == entry.bottle
        :unrecorded => command is :finish_unrecorded(_, _) | :clear_unrecorded(_, _)
      }
    }
  }

  // The bottle in a run's record is the one that was on hand, with the same expiry.
  claim every label, entry in (old state).on_hand {
    if state.retired.get(label) is some(:run(number)) {
      state.runs.get(number) is some(run)
        and run.batch.holds(entry.bottle)
        and every bottle in run.batch.held() { bottle.label != label or bottle == entry.bottle }
    }
  }

  // Only `done` makes a run's record, which is the batch as it stood. Nothing changes one.
  claim every number, run in (old state).runs { state.runs.get(number) == run }
  claim every number, _ in state.runs {
    (old state).runs.has(number) or (command is :finish_run(finished, _, _) and finished == number)
  }

  claim if succeeds and command is :finish_run(number, _, now) {
    (old state).open_batches.get(number) is some(batch)
      and state.runs.get(number) is some(run)
      and run.batch.is_start_of(batch, batch.started else now)
      and run.done == now
  }

  // The only new bottles are a delivery's, and all of those join the queue.
  claim every label, entry in state.on_hand {
    (old state).on_hand.has(label)
      or (command is :receive_timed(delivery, _) | :receive_untimed(delivery)
        and delivery.has(entry.bottle))
  }

  claim if succeeds and command is :receive_timed(delivery, _) | :receive_untimed(delivery) {
    result == :bottles(delivery) and every bottle in delivery {
      state.on_hand.get(bottle.label) == Entry { bottle, place: :pending }
    }
  }

  // A bottle has the holding time that it came under for as long as it's on hand.
  claim if succeeds and command is :receive_timed(delivery, holding_times) {
    every bottle in delivery {
      if holding_times.get(bottle.test) is some(time) {
        state.received_under.get(bottle.label) == time
      }
    }
  }

  claim every label, _ in (old state).on_hand {
    if state.on_hand.has(label) {
      state.received_under.get(label) == (old state).received_under.get(label)
    }
  }

  // Only a dispatch is answered with a batch. That's the batch on record, for that order and time.
  claim if succeeds { (result is :batch(_, _)) == (command is :dispatch(_, _)) }
  claim if succeeds and command is :dispatch(order, now) and result is :batch(number, batch) {
    batch.order == order
      and batch.formed == now
      and batch.started is none
      and state.open_batches.get(number) == batch
      and not (old state).open_batches.has(number)
  }

  // A start is answered with the batch on record, which has only gained its start time.
  claim if succeeds {
    (result is :started(_, _)) == (command is :start_batch(_, _, _))
  }

  claim if succeeds and command is :start_batch(number, _, now) {
    (old state).open_batches.get(number) is some(loaded)
      and state.open_batches.get(number) is some(batch)
      and batch.is_start_of(loaded, now)
      and result == :started(number, batch)
  }

  claim every number, batch in state.open_batches {
    (old state).open_batches.get(number) == batch
      or (succeeds and (result == :batch(number, batch) or result == :started(number, batch)))
      or (command is :report_broken(label, _)
        and (old state).open_batches.get(number) is some(before)
        and batch.is_after_report(before, label))
  }

  claim if succeeds and command is :return_batch(number, _) {
    (old state).open_batches.get(number) is some(batch)
      and result == :bottles(batch.samples + [batch.blank])
  }

  // Whatever the command, an analyst is never given a bottle that's in another batch, has been run
  // or has been set aside, or a sample that expires later than one which is left behind.
  claim if succeeds and result is :batch(_, batch) {
    every bottle in batch.samples + [batch.blank] {
      (old state).on_hand.get(bottle.label) == Entry { bottle, place: :pending }
    }
  }

  claim if succeeds and result is :batch(_, batch) {
    every _, left in (old state).on_hand {
      if lab.is_waiting(left, :sample, batch.order.test, batch.formed)
          and not batch.holds(left.bottle) {
        batch.samples.size == batch.order.rack - 2
          and every sample in batch.samples { sample.expires <= left.bottle.expires }
      }
    }
  }

  claim if succeeds and result is :batch(_, batch) {
    every _, other in (old state).on_hand {
      if lab.is_waiting(other, :blank, batch.order.test, batch.formed) {
        batch.blank.expires <= other.bottle.expires
      }
    }
  }

  // No bottle is dispatched or started but those that `refuse_misfits` has looked at.
  claim every label, before in (old state).on_hand {
    is_used = state.on_hand.get(label)?.place is some(:in_batch(_) | :started(_))
      or state.retired.get(label) is some(:run(_))
    if is_used
        and state.on_hand.get(label)?.place != before.place
        and before.place is not :started(_) {
      holding.time_of_use(command, before) is some(now) and before.bottle.is_good(now)
    }
  }

  // A broken bottle stays broken, never joins a batch or starts, and only goes when it's cleared.
  // A log that has the old `done` has no broken bottles.
  claim if succeeds and command is :report_broken(label, _) {
    state.on_hand.get(label)?.bottle.is_broken == true
  }

  claim every label, before in (old state).on_hand {
    if before.bottle.is_broken and command is not :finish_unrecorded(_, _) {
      match state.on_hand.get(label) {
        some(Entry { bottle, place }) => bottle.is_broken
          and place is not :started(_)
          and (place is not :in_batch(_) or place == before.place)
        none => command is :clear_bottle(named, _) | :clear_unrecorded(named, _) and named == label
      }
    }
  }

  match command {
    :receive_timed(delivery, holding_times) => {
      state.receive(delivery, holding_times)
      :bottles(delivery)
    }
    :receive_untimed(delivery) => {
      state.receive(delivery, Map())
      :bottles(delivery)
    }
    :dispatch(order, now) => {
      (number, batch) = state.dispatch(order, now)
      :batch(number, batch)
    }
    :start_batch(number, analyst, now) => :started(number, state.start_batch(number, analyst, now))
    :finish_run(number, analyst, now) => {
      state.finish_run(number, analyst, now)
      :done
    }
    :return_batch(number, analyst) => :bottles(state.return_batch(number, analyst))
    :set_aside_lapsed(now) => {
      state.set_aside_lapsed(now)
      :done
    }
    :report_broken(label, now) => {
      state.report_broken(label, now)
      :done
    }
    :clear_bottle(label, now) => {
      state.clear_bottle(label, now)
      :done
    }
    :finish_unrecorded(number, analyst) => {
      state.finish_unrecorded(number, analyst)
      :done
    }
    :clear_unrecorded(label, now) => {
      state.clear_unrecorded(label, now)
      :done
    }
  }
}

// Nobody loses track of a bottle: it's on exactly one of the three lists that a client can ask for.
// But one that's spoiled in an unstarted batch is both in that batch and on the lapsed list.
pub proof fn each_bottle_is_listed_once(state: Lab, label: Name, now: Moment) {
  require state.on_hand.has(label)
  claim answer(state, :pending(now)) is :bottles(pending)
    and answer(state, :lapsed(now)) is :lapsed(lapsed)
    and answer(state, :open_batches) is :batches(out)
    and {
      Entry { bottle, place } = state.on_hand[label]
      is_out = out.any(heading => state.open_batches.get(heading.number)?.holds(bottle) == true)
      places = [pending.has(bottle), lapsed.has(bottle), is_out]
      if place is :in_batch(_) and not bottle.is_good(now) {
        places == [false, true, true]
      } else {
        places.count_of(true) == 1
      }
    }
}

// A trace says that a bottle is pending, or else lapsed or broken, exactly when it's on that list.
pub proof fn a_trace_agrees_with_the_lists(state: Lab, label: Name, now: Moment) {
  claim if answer(state, :trace(label)) is :trace(found) {
    answer(state, :pending(now)) is :bottles(pending)
      and answer(state, :lapsed(now)) is :lapsed(lapsed)
      and (found.as_of(now) is :pending(_)) == pending.any(bottle => bottle.label == label)
      and (found.as_of(now) is :lapsed(_) | :broken(_))
        == lapsed.any(bottle => bottle.label == label)
  }
}

// An auditor is never shown a bottle that started at or after the moment that it lapsed.
pub proof fn nothing_starts_late(state: Lab, label: Name) {
  claim match answer(state, :trace(label)) {
    :trace(:started(bottle, _, batch)) => batch.started is some(at) and at < bottle.expires
    :trace(:run(bottle, _, run)) => run.batch.started is some(at) and at < bottle.expires
    else => true
  }
}

// Nor is one shown a broken bottle as started or run.
pub proof fn nothing_broken_starts(state: Lab, label: Name) {
  claim if answer(state, :trace(label)) is :trace(:started(bottle, _, _) | :run(bottle, _, _)) {
    not bottle.is_broken
  }
}

// Whatever the clock says, a broken bottle that's on hand is on the list to collect again.
pub proof fn a_broken_bottle_is_collected_again(state: Lab, label: Name, now: Moment) {
  claim if state.on_hand.get(label)?.bottle is some(bottle) and bottle.is_broken {
    answer(state, :lapsed(now)) is :lapsed(lapsed)
      and lapsed.has(bottle)
      and answer(state, :trace(label)) is :trace(found)
      and found.as_of(now) == :broken(bottle)
  }
}

// A bottle can be reported broken exactly when it traces as pending or out.
pub proof fn a_report_agrees_with_the_trace(state: Lab, label: Name, now: Moment) {
  claim is_allowed(state, :report_broken(label, now))
    == (answer(state, :trace(label)) is :trace(found)
      and found.as_of(now) is :pending(_) | :out(_, _, _))
}

// Whether `list` has each wanted bottle once, and no others.
spec fn lists_exactly(list: [Bottle], state: Lab, is_wanted: fn(Entry) -> Bool) -> Bool {
  bottles.has_no_label_twice(list)
    and (every _, entry in state.on_hand {
      if is_wanted(entry) { list.has(entry.bottle) }
    })
    and every bottle in list {
      state.on_hand.get(bottle.label) is some(entry) and entry.bottle == bottle and is_wanted(entry)
    }
}

fn answer(state: Lab, query: Query) -> Answer {
  claim never panics

  claim if query is :pending(now) {
    result is :bottles(list)
      and lists_exactly(list, state, entry => entry.place is :pending and entry.bottle.is_good(now))
  }

  claim if query is :lapsed(now) {
    result is :lapsed(list)
      and lists_exactly(list, state, entry => lab.is_on_lapsed_list(entry, now))
  }

  claim if query is :open_batches {
    result is :batches(list)
      and list.size == state.open_batches.size
      and (every number, batch in state.open_batches {
        list.has(Heading {
          number,
          order: batch.order,
          expires: batch.expires(),
          started: batch.started,
        })
      })
      and every heading in list {
        state.open_batches.get(heading.number) is some(batch)
          and heading.order == batch.order
          and heading.expires == batch.expires()
          and heading.started == batch.started
      }
  }

  claim if query is :show(number) {
    match state.open_batches.get(number) {
      some(batch) => result == :batch(number, batch)
      none => result == :no_batch(number)
    }
  }

  // Every label that was ever received can be traced.
  claim if query is :trace(label) {
    if state.on_hand.has(label) or state.retired.has(label) {
      result is :trace(found) and traces.is_true(found, state, label)
    } else {
      result == :no_trace(label)
    }
  }

  claim if query is :misfit(holding_times, now) {
    result is :misfit(found)
      and (found is none)
        == every _, entry in state.on_hand { holding.fits(state, entry, holding_times, now) }
  }

  claim if query is :outlook(now) {
    result is :outlook(outlook)
      and (every test: Name {
        outlook.ready_tests.has(test) == state.can_form_batch(test, now)
      })
      and outlook.has_overdue == state.has_overdue(now)
  }

  match query {
    :pending(now) => :bottles(state.pending(now))
    :lapsed(now) => :lapsed(state.lapsed(now))
    :open_batches => :batches(state.open_batches.map((number, batch) => batch.heading(number)))
    :show(number) => :batch(number, state.open_batches.get(number) else return :no_batch(number))
    :trace(label) => :trace(traces.find(state, label) else return :no_trace(label))
    :list_sizes(now) => :list_sizes(state.list_sizes(now))
    :outlook(now) =>
      :outlook(Outlook { ready_tests: state.ready_tests(now), has_overdue: state.has_overdue(now) })
    :misfit(holding_times, now) => :misfit(holding.longest_misfit(state, holding_times, now))
    :moved_on(subjects, starting, _) =>
      :moved_on(subjects.filter(subject => state.may_have_moved_on(subject, starting)))
  }
}
