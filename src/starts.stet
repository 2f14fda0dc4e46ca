// Keeps track of each `start` or `done` from when it's timed until it's answered. It can reach the
// Lab after a later request, so until then an answer may not know of it.
import tasks
import ./batches { BatchNumber }

const answered = tasks.Notify.new()

pub data Start { task: tasks.UnitId, number: BatchNumber, at: Moment }

pub shared port Starts = OpenStarts { add, remove, open }

pub type OpenStarts { list: List<Start> = [] }

pub fn OpenStarts.new() -> OpenStarts { OpenStarts {} }

fn OpenStarts.add(edit self, start: Start) { @list.push(start) }

fn OpenStarts.remove(edit self, start: Start) {
  @list.retain(other => other != start)
  answered.wake_all()
}

fn OpenStarts.open(self) -> List<Start> { @list }

pub unique type Timing { pub readonly start: Start } cleanup Starts.remove(start)

// Times a start of this batch, which is open until the result is dropped. It goes after any that's
// already open, or it could be told that a bottle has lapsed which the other then starts.
pub fn begin(number: BatchNumber) -> Timing {
  earlier = Starts.open().filter(start => start.number == number)
  timing = Timing { start: Start { task: tasks.current_unit(), number, at: Clock.now() } }
  Starts.add(timing.start)
  wait_for(earlier)
  timing
}

// This also returns if the task is canceled, but then so does its next call to the Lab, by failing.
pub fn wait_for(list: [Start]) {
  if list.is_empty() { return }
  _ = answered.wait_until(() => not Starts.open().any(start => list.has(start)))
}

// Every start that was timed before this has been answered.
pub fn settled_until() -> Moment {
  now = Clock.now()
  min(now, Starts.open().map(start => start.at).min() else now)
}
