// Decides what a reply calls lapsed: a bottle whose expiry has come, unless it started first.
//
// That takes care, since an answer is already old when its reply is written. It has waited for the
// disk, and a start that was timed before it may only reach the Lab after it. So a bottle that the
// answer has as unstarted, and that has expired since, may have started just in time.
//
// Each request notes `known_until()` before it asks the Lab, and each start is timed by
// `time_start`. `reply` then asks the Lab again about whatever has expired in between.
import error
import tasks
import ./answers { Answer }
import ./batches { BatchNumber }
import ./bottles { Name }
import ./engine
import ./lab { Lab }
import ./refusal { Refusal }
import ./replies

// An answer on its way to a client. It allows for every start that was timed before `known_until`.
// `started` has the bottles of its list that have started since the list was made.
type Draft { answer: Answer, known_until: Moment, started: Set<Name> = Set() }

// The bottles and the batches that a reply would call lapsed, but that may have started.
pub data Doubts { labels: List<Name> = [], numbers: List<BatchNumber> = [] }

pub fn reply(take answer: Answer, known_until: Moment) -> Text {
  var draft = Draft { answer, known_until }
  loop {
    now = Clock.now()
    doubts = doubts_in(draft.answer, expires => draft.known_until < expires <= now)
    if doubts == Doubts {} { return replies.answered(draft.answer, now, draft.started) }

    // This first look doesn't wait for the disk, or a stream of expiries could put the reply off
    // for good. It may see what isn't saved, so it only decides whether to look again.
    under_way = Starts.under_way()
    if engine.peek_for_starts(doubts, under_way.map(start => start.number)) {
      wait_for(under_way)
      draft.refresh(doubts)
    }

    draft.known_until = now
  }
}

// Returns what the answer has as unstarted, with an expiry for which `is_in_doubt` is true.
fn doubts_in(answer: Answer, is_in_doubt: fn(Moment) -> Bool) -> Doubts {
  match answer {
    :bottles(list) | :lapsed(list) => Doubts {
      labels: list.filter(bottle => is_in_doubt(bottle.expires)).map(bottle => bottle.label),
    }
    :trace(:pending(bottle)) if is_in_doubt(bottle.expires) => Doubts { labels: [bottle.label] }
    :batch(number, batch) | :trace(:out(_, number, batch))
      if batch.started is none
        and (is_in_doubt(batch.blank.expires)
          or batch.samples.any(sample => is_in_doubt(sample.expires))) => Doubts {
            numbers: [number],
          }
    :batches(list) => Doubts {
      numbers: list
        .filter(heading => heading.started is none and is_in_doubt(heading.expires))
        .map(heading => heading.number),
    }
    else => Doubts {}
  }
}

fn Draft.refresh(edit self, doubts: Doubts) {
  match edit @answer {
    :batch(number, _) => @answer = engine.ask(:show(number))
    :batches(_) => @answer = engine.ask(:open_batches)
    :trace(:pending(bottle) | :out(bottle, _, _)) => @answer = engine.ask(:trace(bottle.label))
    // A delivery or a return can't be asked again, so a list keeps its bottles.
    :bottles(_) => @started.extend(engine.started_among(doubts.labels))
    :lapsed(list) => {
      started = Set.of(engine.started_among(doubts.labels))
      list.retain(bottle => not started.has(bottle.label))
    }
    :done | :started(_, _) | :trace(_) => {}
  }
}

// These are what the engine runs on the Lab, for its `peek_for_starts` and `started_among`.

// Whether any of the doubts has started, or still could by the starts of the batches in `starting`.
// A batch that's been closed counts too, since it may have been run.
pub fn may_have_started(state: Lab, doubts: Doubts, starting: [BatchNumber]) -> Bool {
  // A start can be sent before its batch is formed, and that batch could take any bottle.
  if starting.any(number => Int(number) > state.batch_count) { return true }

  doubts.labels.any(label => bottle_may_have_started(state, label, starting))
    or doubts.numbers.any(number => starting.has(number) or not is_unstarted(state, number))
}

pub fn started_among(state: Lab, labels: [Name]) -> List<Name> {
  labels.filter(label => bottle_may_have_started(state, label, starting: []))
}

fn bottle_may_have_started(state: Lab, label: Name, starting: [BatchNumber]) -> Bool {
  match state.on_hand.get(label)?.place {
    some(:started(_)) => true
    some(:in_batch(number)) => starting.has(number)
    some(:pending | :set_aside) => false
    none => state.retired.get(label) is some(:run(_))
  }
}

fn is_unstarted(state: Lab, number: BatchNumber) -> Bool {
  state.open_batches.get(number) is some(batch) and batch.started is none
}

// The rest keeps track of each `start` or `done` that's *under way*, which is from when it's timed
// until the Lab has answered it.

pub data Start { task: tasks.UnitId, number: BatchNumber, at: Moment }

pub shared port Starts = StartsUnderWay { add, remove, under_way }

pub type StartsUnderWay { list: List<Start> = [] }

const start_ended = tasks.Notify.new()

pub fn StartsUnderWay.new() -> StartsUnderWay { StartsUnderWay {} }

fn StartsUnderWay.add(edit self, start: Start) { @list.push(start) }

fn StartsUnderWay.remove(edit self, start: Start) {
  @list.retain(other => other != start)
  start_ended.wake_all()
}

fn StartsUnderWay.under_way(self) -> List<Start> { @list }

// Dropping this ends the start, even if its connection's task fails or is stopped.
unique type UnderWay { start: Start } cleanup Starts.remove(start)

// Times a start of this batch, and calls `execute` with that time. It goes after any start of the
// batch that's under way, or it could be told that a bottle has lapsed which the other then starts.
pub fn time_start(
  number: BatchNumber,
  execute: fn(Moment) -> Answer fails Refusal | error.Error,
) -> Answer {
  earlier = Starts.under_way().filter(start => start.number == number)
  under_way = UnderWay { start: Start { task: tasks.current_unit(), number, at: Clock.now() } }
  Starts.add(under_way.start)
  wait_for(earlier)
  answer = execute(under_way.start.at)
  _ = take under_way  // The start ends here, and mustn't end before the Lab has answered.
  answer
}

// Any answer that's asked for from now on knows of every start that was timed before this moment.
pub fn known_until() -> Moment {
  now = Clock.now()
  min(now, Starts.under_way().map(start => start.at).min() else now)
}

// This also returns if the task is canceled, but then so does its next call to the Lab, by failing.
fn wait_for(starts: [Start]) {
  if starts.is_empty() { return }
  _ = start_ended.wait_until(() => not Starts.under_way().any(start => starts.has(start)))
}
