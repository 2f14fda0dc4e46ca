// Writes what clients are sent: `OK n` and then n lines, or one line of `ERR word explanation`.
import error
import time
import ./bottles { Bottle }
import ./engine { Answer }
import ./refusal { Refusal }

pub const bad_request = "ERR bad_request that isn't a request\n"
pub const too_long = "ERR bad_request that line is too long\n"
pub const busy = "ERR busy the server has no room for this connection\n"

pub fn bad_arrival(number: Int) -> Text {
  "ERR bad_request bottle {number} should be: sample|blank LABEL TEST COLLECTED\n"
}

pub fn answered(answer: Answer, now: Moment) -> Text {
  lines = match answer {
    :bottles(list) => bottles.by_expiry(list).map(bottle => bottle_line(bottle, now))
  }

  var reply = "OK {lines.size}\n"
  for line in lines { reply.add("{line}\n") }
  reply
}

pub fn refused(refusal: Refusal) -> Text {
  reason = match refusal {
    :unknown_test(test) => "unknown_test the lab has no test named {test}"
    :collected_in_future(label) => "future {label} has a collection time in the future"
    :label_in_use(label) => "label_in_use another bottle has the label {label}"
    :too_many_on_hand => "full the lab has too many bottles on hand"
  }

  "ERR {reason}\n"
}

pub fn failed(failure: error.Error) -> Str {
  if failure.had_no_effect() {
    "ERR unavailable nothing was changed, so try again later\n"
  } else {
    "ERR unconfirmed this may have been saved, so check before you try again\n"
  }
}

fn bottle_line(bottle: Bottle, now: Moment) -> Text {
  state = if bottle.has_lapsed(now) { "lapsed" } else { "expires" }
  "{bottle.kind.name} {bottle.label} {bottle.test} {state} {time.Timestamp.of(bottle.expires)}"
}
