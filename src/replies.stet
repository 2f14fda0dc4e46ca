// Writes what clients are sent: `OK n` and then n lines, or one line of `ERR word explanation`.
import error
import time
import ./answers { Answer }
import ./batches { Batch, BatchNumber, Heading, Position }
import ./bottles { Bottle, Name }
import ./refusal { Refusal }
import ./traces { Trace }

pub const bad_request = "ERR bad_request that isn't a request\n"
pub const too_long = "ERR bad_request that line is too long\n"
pub const busy = "ERR busy the server has no room for this connection\n"
pub const unavailable = "ERR unavailable nothing was changed, so try again later\n"

pub fn bad_arrival(number: Int) -> Text {
  "ERR bad_request bottle {number} should be: sample|blank LABEL TEST COLLECTED\n"
}

// `started` has any bottles of a list that have started since it was made, and so no longer lapse.
// lapses.stet works that out, and chooses `now`.
pub fn answered(answer: Answer, now: Moment, started: Set<Name> = Set()) -> Text {
  lines = match answer {
    :done => List<Text>()
    :bottles(list) => bottles.by_expiry(list).map(bottle => {
      if started.has(bottle.label) { return bottle_line(bottle, :expires) }
      bottle_line(bottle, deadline_at(bottle.expires, now))
    })
    // These read as lapsed even if the clock was put back.
    :lapsed(list) => bottles.by_expiry(list).map(bottle => bottle_line(bottle, :lapsed))
    :batch(number, batch) | :started(number, batch) => batch_lines(number, batch, now)
    :trace(found) => trace_lines(found.as_of(now), now)
    :batches(list) =>
      list.sorted_by(heading => Int(heading.number)).map(heading => heading_line(heading, now))
  }

  var reply = "OK {lines.size}\n"
  for line in lines { reply.add("{line}\n") }
  reply
}

pub fn refused(refusal: Refusal) -> Text {
  reason = match refusal {
    :unknown_test(test) => "unknown_test the lab has no test named {test}"
    :collected_in_future(label) => "future {label} has a collection time in the future"
    :label_in_use(label) => "label_in_use another bottle has the label {label}"
    :too_many_on_hand => "full the lab has too many bottles on hand"
    :too_many_labels => "full the lab has no room for more labels"
    :out_of_memory => return unavailable
    :misfit(label) =>
      "unavailable the clock was put back, and {label} doesn't fit this server's holding times"
    :not_open(number) => "not_open batch {Int(number)} isn't out with an analyst"
    :not_yours(number) => "not_yours batch {Int(number)} is out with another analyst"
    :already_started(number) => "started batch {Int(number)} has already started"
    :not_started(number, :expiry) =>
      "not_started a bottle in batch {Int(number)} has lapsed, so start it or return it"
    :not_started(number, :breakage) =>
      "not_started a bottle in batch {Int(number)} is broken, so start it or return it"
    :lapsed(number, :expiry) =>
      "lapsed the blank or every sample of batch {Int(number)} has lapsed, so return it"
    :lapsed(number, :breakage) =>
      "lapsed the blank or the duplicated sample of batch {Int(number)} is broken, so return it"
    :too_late_to_report(label) => "too_late {label} isn't pending or out"
    :unknown_label(label) => "unknown_label the lab never received {label}"
    :not_lapsed(label) => "not_lapsed {label} isn't on the re-collection report"
    :still_in_batch(label, number) =>
      "in_batch {label} is in batch {Int(number)}, which has to be started or returned first"
    :nothing_to_dispatch => panic("an analyst waits until there's a batch")
  }

  "ERR {reason}\n"
}

pub fn failed(failure: error.Error) -> Str {
  if failure.had_no_effect() {
    unavailable
  } else {
    "ERR unconfirmed this may have been saved, so check before you try again\n"
  }
}

fn trace_lines(found: Trace, now: Moment) -> List<Text> {
  match found {
    :pending(bottle) => [state_line(bottle, "pending")]
    :lapsed(bottle) => [state_line(bottle, "lapsed")]
    :broken(bottle) => [state_line(bottle, "broken")]
    :cleared(bottle) => [state_line(bottle, "cleared")]
    :out(bottle, number, batch) => [state_line(bottle, "out")] + batch_lines(number, batch, now)
    :started(bottle, number, batch) =>
      [state_line(bottle, "started")] + batch_lines(number, batch, now)
    :run(bottle, number, run) => {
      var lines = batch_lines(number, run.batch, now)
      lines[0].add(" done {time.Timestamp.of(run.done)}")
      [state_line(bottle, "run")] + lines
    }
    :unrecorded(label) => ["{label} unrecorded"]
  }
}

fn state_line(bottle: Bottle, state: Str) -> Text {
  Bottle { kind, label, test, expires, is_broken: _ } = bottle
  "{kind.name} {label} {test} {state} deadline {time.Timestamp.of(expires)}"
}

fn batch_lines(number: BatchNumber, batch: Batch, now: Moment) -> List<Text> {
  var lines: List<Text> = [heading_line(batch.heading(number), now)]
  for index, Position { role, bottle } in batch.positions() {
    // A holding time stops at the start, so a started batch reads the same for good.
    as_of = batch.started else now
    lines.push(
      "{index + 1} {role.name} {bottle.label} {condition(bottle, deadline_at(bottle.expires, as_of))}"
    )
  }

  lines
}

fn heading_line(heading: Heading, now: Moment) -> Text {
  Heading { number, order, expires, started } = heading
  state = if started is some(at) {
    "started {time.Timestamp.of(at)}"
  } else {
    "{deadline_at(expires, now).name} {time.Timestamp.of(expires)}"
  }

  "batch {Int(number)} {order.test} {order.analyst} {state}"
}

fn bottle_line(bottle: Bottle, deadline: Deadline) -> Text {
  "{bottle.kind.name} {bottle.label} {bottle.test} {condition(bottle, deadline)}"
}

fn condition(bottle: Bottle, deadline: Deadline) -> Text {
  "{if bottle.is_broken { "broken" } else { deadline.name }} {time.Timestamp.of(bottle.expires)}"
}

// The word that comes before an expiry.
type Deadline = expires | lapsed

fn deadline_at(expires: Moment, now: Moment) -> Deadline {
  if bottles.has_lapsed(expires, now) { :lapsed } else { :expires }
}
