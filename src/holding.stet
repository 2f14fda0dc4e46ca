// Finds the bottles that don't fit the holding times that the server was started with.
part of lab

// A bottle that's pending or out, though its test has been left out or now has a shorter time.
pub data Misfit { label: Name, test: Name, received_under: Duration? }

// Returns the misfit that came under the longest holding time.
pub fn Lab.longest_misfit(self, holding_times: HoldingTimes, now: Moment) -> Misfit? {
  claim (result is none)
    == every _, entry in @on_hand { @fits_holding_times(entry, holding_times, now) }

  var longest: Misfit? = none
  for _, entry in @on_hand {
    found = @misfit(entry, holding_times, now) else continue
    if longest is none or (longest?.received_under else 0s) < (found.received_under else 0s) {
      longest = found
    }
  }

  longest
}

pub spec fn Lab.fits_holding_times(
  self,
  entry: Entry,
  holding_times: HoldingTimes,
  now: Moment,
) -> Bool {
  if entry.place is :pending | :in_batch(_) and entry.bottle.is_good(now) {
    holding_times.get(entry.bottle.test) is some(allowed)
      and if @received_under.get(entry.bottle.label) is some(time) { time <= allowed }
  }
}

pub fn Lab.misfit(self, entry: Entry, holding_times: HoldingTimes, now: Moment) -> Misfit? {
  claim (result is none) == @fits_holding_times(entry, holding_times, now)

  if entry.place is :started(_) or entry.needs_recollection(now) { return none }
  Bottle { label, test, .. } = entry.bottle
  received_under = @received_under.get(label)
  if holding_times.get(test) is some(allowed) and (received_under else allowed) <= allowed {
    return none
  }

  Misfit { label, test, received_under }
}
