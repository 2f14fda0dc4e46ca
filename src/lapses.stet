// Decides what a reply calls lapsed. An answer has to wait for the disk, and a bottle that expires
// meanwhile may have started just in time.
import ./answers { Answer }
import ./bottles { Name }
import ./engine
import ./lab { Subject }
import ./replies
import ./starts { Start, Starts }

// Returns the reply for an answer that knows of every start that was timed before `known_until`.
pub fn reply(take answer: Answer, known_until: Moment) -> Text {
  var latest = answer, settled = known_until, started = Set<Name>()
  loop {
    now = Clock.now()
    doubts = expiring(latest, expires => settled < expires <= now)
    if doubts.is_empty() { return replies.answered(latest, now, started) }
    settled = now

    // If this look waited for the disk too, a stream of expiries could put the reply off for good.
    open = Starts.open()
    if moved_on(doubts, open, waits_for_disk: false).is_empty() { continue }

    starts.wait_for(open)
    match latest {
      :batch(number, _) => latest = engine.ask(:show(number))
      :batches(_) => latest = engine.ask(:open_batches)
      :trace(:pending(bottle) | :out(bottle, _, _)) => latest = engine.ask(:trace(bottle.label))
      // A delivery or a return can't be asked again, so a list keeps its bottles.
      else => for subject in moved_on(doubts, [], waits_for_disk: true) {
        if subject is :bottle(label) { started.add(label) }
      }
    }
  }
}

// Returns what the answer has as unstarted, with an expiry for which `is_wanted` is true.
fn expiring(answer: Answer, is_wanted: fn(Moment) -> Bool) -> List<Subject> {
  match answer {
    :bottles(list) | :lapsed(list) =>
      list.filter(bottle => is_wanted(bottle.expires)).map(bottle => :bottle(bottle.label))
    :trace(:pending(bottle)) if is_wanted(bottle.expires) => [:bottle(bottle.label)]
    :batch(number, batch) | :trace(:out(_, number, batch))
      if batch.started is none
        and (is_wanted(batch.blank.expires)
          or batch.samples.any(sample => is_wanted(sample.expires))) => [:batch(number)]
    :batches(list) => list
      .filter(heading => heading.started is none and is_wanted(heading.expires))
      .map(heading => :batch(heading.number))
    else => []
  }
}

fn moved_on(subjects: [Subject], open: [Start], waits_for_disk: Bool) -> List<Subject> {
  engine.moved_on(subjects, open.map(start => start.number), waits_for_disk)
}
