// The commands that change the Lab, and what's proved of each. A restart runs the saved commands
// again, so one that depends on the time carries it.
import bytes { Bytes }
import ./answers { Answer }
import ./batches { BatchNumber, Order }
import ./bottles { Bottle, Name }
import ./holding
import ./intake { HoldingTimes }
import ./lab { Entry, Lab, Place }

pub type Command =
  | receive_timed(List<Bottle>, HoldingTimes)
  | dispatch(Order, now: Moment)
  | start_batch(BatchNumber, analyst: Name, now: Moment)
  | finish_run(BatchNumber, analyst: Name, now: Moment)
  | return_batch(BatchNumber, analyst: Name)
  | set_aside_lapsed(now: Moment)
  | report_broken(label: Name, now: Moment)
  | clear_bottle(label: Name, now: Moment)
  // These are only in the logs of builds that kept no holding times, or no records.
  | receive_untimed(List<Bottle>)
  | finish_unrecorded(BatchNumber, analyst: Name)
  | clear_unrecorded(label: Name, now: Moment)

// An old command keeps the name that it was saved under.
pub Command is Bytes {
  receive_untimed as "receive"
  finish_unrecorded as "finish_batch"
  clear_unrecorded as "clear"
}

pub spec fn is_allowed(state: Lab, command: Command) -> Bool {
  match command {
    :receive_timed(delivery, _) | :receive_untimed(delivery) => state.can_receive(delivery)
    :dispatch(order, now) => state.can_form_batch(order.test, now)
    :start_batch(number, analyst, now) => state.can_start(number, analyst, now)
    :finish_run(number, analyst, now) => state.can_finish(number, analyst, now)
    :return_batch(number, analyst) | :finish_unrecorded(number, analyst) =>
      state.is_unstarted(number, analyst)
    :set_aside_lapsed(_) => true
    :report_broken(label, now) => state.can_report_broken(label, now)
    :clear_bottle(label, now) | :clear_unrecorded(label, now) => state.can_clear(label, now)
  }
}

// Where a command leaves a bottle that was on hand, or none if the bottle is then gone.
spec fn place_after(entry: Entry, command: Command, given: Answer) -> Place? {
  Entry { bottle, place } = entry
  match command {
    :dispatch(_, _) if given is :batch(number, batch) and batch.holds(bottle) => :in_batch(number)
    :start_batch(number, _, now) if place == :in_batch(number) => if not bottle.is_good(now) {
      :set_aside
    } else {
      :started(number)
    }
    :finish_run(number, _, _) if place == :in_batch(number) or place == :started(number) => none
    :finish_unrecorded(number, _) if place == :in_batch(number) => none
    :return_batch(number, _) if place == :in_batch(number) => :pending
    :set_aside_lapsed(now) if place is :pending and bottle.expires <= now => :set_aside
    :clear_bottle(label, _) | :clear_unrecorded(label, _) if label == bottle.label => none
    else => place
  }
}

spec fn bottle_after(bottle: Bottle, command: Command) -> Bottle {
  if command is :report_broken(label, _) { bottle.after_report(label) } else { bottle }
}

pub fn apply(edit state: Lab, command: Command) -> Answer {
  // A panic here would end the server, and again at each start, when the log is run.
  claim never panics except [lab.out_of_batch_numbers]

  claim succeeds == is_allowed(old state, command)
  claim if fails { identical(state, old state) }

  // A command changes the bottles that it's about, and no others. A label that goes is retired.
  claim if succeeds {
    every label, entry in (old state).on_hand {
      match place_after(entry, command, result) {
        some(place) => state.on_hand.get(label)
          == Entry { bottle: bottle_after(entry.bottle, command), place }
        none => not state.on_hand.has(label) and state.retired.has(label)
      }
    }
  }

  // A retired label keeps its fate, and one that was never received stays free.
  claim every label, fate in (old state).retired { state.retired.get(label) == fate }
  claim every label, _ in state.retired {
    (old state).retired.has(label) or (old state).on_hand.has(label)
  }

  // A bottle that goes leaves a record of how, unless the command is from an old log.
  claim every label, entry in (old state).on_hand {
    if state.retired.get(label) is some(fate) {
      match fate {
        :run(number) => command is :finish_run(finished, _, _) and finished == number
        :cleared(bottle) => command is :clear_bottle(_, _) and bottle.value == entry.bottle
        :unrecorded => command is :finish_unrecorded(_, _) | :clear_unrecorded(_, _)
      }
    }
  }

  // The bottle in a run's record is the one that was on hand, with the same expiry.
  claim every label, entry in (old state).on_hand {
    if state.retired.get(label) is some(:run(number)) {
      state.runs.get(number) is some(run)
        and run.batch.holds(entry.bottle)
        and every bottle in run.batch.held() { bottle.label != label or bottle == entry.bottle }
    }
  }

  // Only `done` makes a run's record, which is the batch as it stood. Nothing changes one.
  claim every number, run in (old state).runs { state.runs.get(number) == run }
  claim every number, _ in state.runs {
    (old state).runs.has(number) or (command is :finish_run(finished, _, _) and finished == number)
  }

  claim if succeeds and command is :finish_run(number, _, now) {
    (old state).open_batches.get(number) is some(batch)
      and state.runs.get(number) is some(run)
      and run.batch.is_start_of(batch, batch.started else now)
      and run.done == now
  }

  // The only new bottles are a delivery's, and all of those join the queue.
  claim every label, entry in state.on_hand {
    (old state).on_hand.has(label)
      or (command is :receive_timed(delivery, _) | :receive_untimed(delivery)
        and delivery.has(entry.bottle))
  }

  claim if succeeds and command is :receive_timed(delivery, _) | :receive_untimed(delivery) {
    result == :bottles(delivery) and every bottle in delivery {
      state.on_hand.get(bottle.label) == Entry { bottle, place: :pending }
    }
  }

  // A bottle has the holding time that it came under for as long as it's on hand.
  claim if succeeds and command is :receive_timed(delivery, holding_times) {
    every bottle in delivery {
      if holding_times.get(bottle.test) is some(time) {
        state.received_under.get(bottle.label) == time
      }
    }
  }

  claim every label, _ in (old state).on_hand {
    if state.on_hand.has(label) {
      state.received_under.get(label) == (old state).received_under.get(label)
    }
  }

  // Only a dispatch is answered with a batch. That's the batch on record, for that order and time.
  claim if succeeds { (result is :batch(_, _)) == (command is :dispatch(_, _)) }
  claim if succeeds and command is :dispatch(order, now) and result is :batch(number, batch) {
    batch.order == order
      and batch.formed == now
      and batch.started is none
      and state.open_batches.get(number) == batch
      and not (old state).open_batches.has(number)
  }

  // A start is answered with the batch on record, which has only gained its start time.
  claim if succeeds {
    (result is :started(_, _)) == (command is :start_batch(_, _, _))
  }

  claim if succeeds and command is :start_batch(number, _, now) {
    (old state).open_batches.get(number) is some(loaded)
      and state.open_batches.get(number) is some(batch)
      and batch.is_start_of(loaded, now)
      and result == :started(number, batch)
  }

  claim every number, batch in state.open_batches {
    (old state).open_batches.get(number) == batch
      or (succeeds and (result == :batch(number, batch) or result == :started(number, batch)))
      or (command is :report_broken(label, _)
        and (old state).open_batches.get(number) is some(before)
        and batch.is_after_report(before, label))
  }

  claim if succeeds and command is :return_batch(number, _) {
    (old state).open_batches.get(number) is some(batch)
      and result == :bottles(batch.samples + [batch.blank])
  }

  // Whatever the command, an analyst is never given a bottle that's in another batch, has been run
  // or has been set aside, or a sample that expires later than one which is left behind.
  claim if succeeds and result is :batch(_, batch) {
    every bottle in batch.samples + [batch.blank] {
      (old state).on_hand.get(bottle.label) == Entry { bottle, place: :pending }
    }
  }

  claim if succeeds and result is :batch(_, batch) {
    every _, left in (old state).on_hand {
      if lab.is_waiting(left, :sample, batch.order.test, batch.formed)
          and not batch.holds(left.bottle) {
        batch.samples.size == batch.order.rack - 2
          and every sample in batch.samples { sample.expires <= left.bottle.expires }
      }
    }
  }

  claim if succeeds and result is :batch(_, batch) {
    every _, other in (old state).on_hand {
      if lab.is_waiting(other, :blank, batch.order.test, batch.formed) {
        batch.blank.expires <= other.bottle.expires
      }
    }
  }

  // No bottle is dispatched or started but those that `holding.refuse_misfits` has looked at.
  claim every label, before in (old state).on_hand {
    is_used = state.on_hand.get(label)?.place is some(:in_batch(_) | :started(_))
      or state.retired.get(label) is some(:run(_))
    if is_used
        and state.on_hand.get(label)?.place != before.place
        and before.place is not :started(_) {
      holding.time_of_use(command, before) is some(now) and before.bottle.is_good(now)
    }
  }

  // A broken bottle stays broken, never joins a batch or starts, and only goes when it's cleared.
  // A log that has the old `done` has no broken bottles.
  claim if succeeds and command is :report_broken(label, _) {
    state.on_hand.get(label)?.bottle.is_broken == true
  }

  claim every label, before in (old state).on_hand {
    if before.bottle.is_broken and command is not :finish_unrecorded(_, _) {
      match state.on_hand.get(label) {
        some(Entry { bottle, place }) => bottle.is_broken
          and place is not :started(_)
          and (place is not :in_batch(_) or place == before.place)
        none => command is :clear_bottle(named, _) | :clear_unrecorded(named, _) and named == label
      }
    }
  }

  match command {
    :receive_timed(delivery, holding_times) => {
      state.receive(delivery, holding_times)
      :bottles(delivery)
    }
    :receive_untimed(delivery) => {
      state.receive(delivery, Map())
      :bottles(delivery)
    }
    :dispatch(order, now) => {
      (number, batch) = state.dispatch(order, now)
      :batch(number, batch)
    }
    :start_batch(number, analyst, now) => :started(number, state.start_batch(number, analyst, now))
    :finish_run(number, analyst, now) => {
      state.finish_run(number, analyst, now)
      :done
    }
    :return_batch(number, analyst) => :bottles(state.return_batch(number, analyst))
    :set_aside_lapsed(now) => {
      state.set_aside_lapsed(now)
      :done
    }
    :report_broken(label, now) => {
      state.report_broken(label, now)
      :done
    }
    :clear_bottle(label, now) => {
      state.clear_bottle(label, now)
      :done
    }
    :finish_unrecorded(number, analyst) => {
      state.finish_unrecorded(number, analyst)
      :done
    }
    :clear_unrecorded(label, now) => {
      state.clear_unrecorded(label, now)
      :done
    }
  }
}
