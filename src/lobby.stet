// Where analysts wait for batches, in one line for each test. The lines aren't saved, since a
// restart ends every connection.
import error
import tasks
import server/listener
import server/waiters
import ./batches { Order }
import ./bottles { Name }
import ./engine
import ./refusal { Refusal }
import ./replies

const line_started = tasks.Notify.new()

pub shared port Lobby = Lines { admit, leave, answer, set_ready, wake_ready }

// `ready` has the tests for which a batch could be formed when the Lab was last asked. It only says
// when to try. The Lab decides whether there's a batch.
//
// An analyst needs a seat to wait. With none free, a *walk-in* may still try once for a test that
// has no line. Each is known by the task that serves their connection.
pub type Lines {
  seat_count: Size,
  seated: Map<tasks.UnitId, Name> = Map(),
  walk_ins: Map<Name, tasks.UnitId> = Map(),
  waiting: waiters.Waiters = waiters.Waiters.new(),
  ready: Set<Name> = Set(),
}
  claim @seated.size <= @seat_count

pub fn Lines.new(seat_count: Size) -> Lines { Lines { seat_count } }

type Admission = seated | walk_in | refused

fn Lines.admit(edit self, analyst: tasks.UnitId, test: Name) -> Admission {
  if @seated.size < @seat_count {
    @seated[analyst] = test
    return :seated
  }

  if @walk_ins.has(test) or @seated.any((_, wanted) => wanted == test) { return :refused }
  @walk_ins[test] = analyst
  :walk_in
}

fn Lines.leave(edit self, analyst: tasks.UnitId) {
  if @seated.swap_remove(analyst) is not none { return }
  @walk_ins.retain((_, walk_in) => walk_in != analyst)
  @wake_ready()
}

unique type Visit { analyst: tasks.UnitId } cleanup Lobby.leave(analyst)

// Only the first in line may try, even if there's enough for several batches. Otherwise a later
// analyst could get the more urgent samples. An empty line offers nothing, so that a newcomer joins
// it, and holds that place while the batch is being saved. A walk-in is ahead of the whole line.
fn Lines.answer(edit self, test: Name, query: waiters.Query) -> waiters.Reply {
  is_empty = @waiting.first(test) is none
  if is_empty { line_started.wake_all() }
  is_open = @ready.has(test) and not is_empty and not @walk_ins.has(test)
  available: Size = if is_open { 1 } else { 0 }
  @waiting.answer(query, _ => available)
}

fn Lines.set_ready(edit self, take tests: Set<Name>) {
  @ready = tests
  @wake_ready()
}

fn Lines.wake_ready(edit self) {
  for test in @ready { @waiting.wake(test, 1) }
}

// Calls up whoever has just started a line. That takes a task of its own, since a wake is missed if
// it comes before the analyst has begun to wait.
pub fn usher() {
  while line_started.wait() is :woke { Lobby.wake_ready() }
}

type Attempt = answered(reply: Text) | failed(error.Error)

// Waits in line until a batch has been dispatched for `order`, and returns the reply that lists it.
// Send that before waiting for anything else.
pub fn wait_for_batch(edit connection: listener.Connection, order: Order) -> Text {
  visit = Visit { analyst: tasks.current_unit() }
  attempt = match Lobby.admit(visit.analyst, order.test) {
    :seated => waiters.wait_in_queue(
      edit connection,
      [order.test],
      forever,
      waiters.WaitOptions {},
      query => Lobby.answer(order.test, query),
      _ => try_dispatch(order),
    )
    :walk_in if is_ready(order.test) => try_dispatch(order)
    :walk_in | :refused => none
  }

  match take attempt {
    some(:answered(reply)) => reply
    some(:failed(failure)) => fail failure
    none => replies.unavailable  // There's no room to wait, or the server is stopping.
  }
}

// This asks the Lab, since `ready` may be behind, and a dispatch that's refused is still saved.
fn is_ready(test: Name) -> Bool { engine.outlook().ready_tests.has(test) }

// Returns none if the analyst should go on waiting.
fn try_dispatch(order: Order) -> Attempt? {
  reply = dispatch_fresh(order) catch e {
    return match e {
      Refusal(refusal) if refusal is :misfit(_) => :answered(replies.refused(refusal))
      Refusal(_) => none
      error.Error(failure) => :failed(failure)
    }
  }

  :answered(reply)
}

// Saving a batch takes time, in which one of its bottles may lapse. Such a batch is recalled before
// the analyst sees it, and another is formed without that bottle.
fn dispatch_fresh(order: Order) -> Text {
  // The reply is for the batch that was just saved. The clock was read after that, and none of the
  // batch's bottles had lapsed.
  claim if succeeds {
    after engine.dispatch returned _ { Clock.now called }
  }

  claim if succeeds {
    last engine.dispatch returned (number, batch)
      and result == replies.answered(:batch(number, batch), batch.formed)
      and last Clock.now returned now
      and every bottle in batch.samples + [batch.blank] { now < bottle.expires }
  }

  // It asks for this order, at the clock's time, and never while an earlier batch is still out.
  claim before engine.dispatch(asked, now) { asked == order and last Clock.now returned now }
  claim before engine.dispatch(_, _) {
    engine.dispatch.calls.size == engine.execute.calls.size and engine.execute never failed
  }

  // It only recalls the batch that it has just formed, and only if a bottle has lapsed.
  claim before engine.execute(command) {
    last engine.dispatch returned (number, batch)
      and command == :return_batch(number, order.analyst)
      and last Clock.now returned now
      and batch.expires() <= now
  }

  loop {
    (number, batch) = engine.dispatch(order, Clock.now())

    // The reply is written first, so that the check is the last thing before it's sent.
    reply = replies.answered(:batch(number, batch), batch.formed)
    if not bottles.has_lapsed(batch.expires(), Clock.now()) { return reply }

    _ = engine.execute(:return_batch(number, order.analyst)) catch error.Error(failure) {
      fail failure.as_partly_done()  // The batch may still be out under the analyst's name.
    }
  }
}
