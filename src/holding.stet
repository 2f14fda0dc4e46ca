// Keeps a bottle from being used once it's as old as the running server's holding time, which may
// be shorter than the one that it came under.
import server/config
import ./bottles { Bottle, Name }
import ./commands { Command }
import ./engine
import ./intake { HoldingTimes }
import ./lab { Entry, Lab }
import ./refusal { Refusal }

// A bottle that's pending or out, though its test has been left out or now has a shorter time.
pub data Misfit { label: Name, test: Name, received_under: Duration? }

pub spec fn fits(state: Lab, entry: Entry, holding_times: HoldingTimes, now: Moment) -> Bool {
  if entry.place is :pending | :in_batch(_) and entry.bottle.is_good(now) {
    holding_times.get(entry.bottle.test) is some(allowed)
      and if state.received_under.get(entry.bottle.label) is some(time) { time <= allowed }
  }
}

fn misfit(state: Lab, entry: Entry, holding_times: HoldingTimes, now: Moment) -> Misfit? {
  claim (result is none) == fits(state, entry, holding_times, now)

  if entry.place is :started(_) or entry.needs_recollection(now) { return none }
  Bottle { label, test, .. } = entry.bottle
  received_under = state.received_under.get(label)
  if holding_times.get(test) is some(allowed) and (received_under else allowed) <= allowed {
    return none
  }

  Misfit { label, test, received_under }
}

// Fails if there's a misfit. There's no telling whether these options are the mistake, or those
// that the bottle came under.
pub fn check_at_start(holding_times: HoldingTimes) {
  Misfit { label, test, received_under } = engine.longest_misfit(holding_times) else return
  time = received_under
    else fail config.invalid("--test", "it needs {test} while {label} is pending or out")
  written = if time % 1h == 0s { "{time / 1h}h" } else { "{time}" }
  fail config.invalid(
    "--test",
    "it needs {test}={written} or longer while {label} is pending or out",
  )
}

// Returns the misfit that came under the longest holding time.
pub fn longest_misfit(state: Lab, holding_times: HoldingTimes, now: Moment) -> Misfit? {
  claim (result is none)
    == every _, entry in state.on_hand { fits(state, entry, holding_times, now) }

  var longest: Misfit? = none
  for _, entry in state.on_hand {
    found = misfit(state, entry, holding_times, now) else continue
    if longest is none or (longest?.received_under else 0s) < (found.received_under else 0s) {
      longest = found
    }
  }

  longest
}

// The server doesn't start with a misfit, but one that had lapsed is back if the clock is put back.
// This isn't part of `apply`, since the log may be run again under other holding times.
pub fn refuse_misfits(state: Lab, command: Command, holding_times: HoldingTimes) {
  claim never panics
  claim succeeds == every _, entry in state.on_hand {
    if time_of_use(command, entry) is some(now) { fits(state, entry, holding_times, now) }
  }

  // Whatever the clock has done, a bottle that may be used is younger than this server allows.
  claim if succeeds {
    every label, entry in state.on_hand {
      if time_of_use(command, entry) is some(now)
          and entry.bottle.is_good(now)
          and state.received_under.get(label) is some(time) {
        collected = entry.bottle.expires.micros() - time.micros()
        holding_times.get(entry.bottle.test) is some(allowed)
          and now.micros() - collected < allowed.micros()
      }
    }
  }

  if command is not :dispatch(_, _) | :start_batch(_, _, _) | :finish_run(_, _, _) { return }
  for label, entry in state.on_hand {
    now = time_of_use(command, entry) else continue
    if misfit(state, entry, holding_times, now) is not none { fail Refusal.misfit(label) }
  }
}

// Returns when the command would dispatch or start this bottle, or none if it couldn't.
pub fn time_of_use(command: Command, entry: Entry) -> Moment? {
  match command {
    :dispatch(order, now) if entry.place is :pending and entry.bottle.test == order.test => now
    :start_batch(number, _, now) | :finish_run(number, _, now)
      if entry.place == :in_batch(number) => now
    else => none
  }
}
