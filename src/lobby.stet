// Where analysts wait for batches, in one line for each test. The lines aren't saved, since a
// restart ends every connection.
import error
import server/listener
import server/waiters
import ./batches { Order }
import ./bottles { Name }
import ./engine { Answer }
import ./refusal { Refusal }

pub shared port Lobby = Lines { answer, set_ready }

// `ready` has the tests for which a batch could be formed when the Lab was last asked. It only says
// when to try. The Lab decides whether there's a batch.
pub type Lines { waiting: waiters.Waiters, ready: Set<Name> }

pub fn Lines.new() -> Lines { Lines { waiting: waiters.Waiters.new(), ready: Set() } }

// Only the first in line may try, even if there's enough for several batches. Otherwise a later
// analyst could get the more urgent samples.
fn Lines.answer(edit self, query: waiters.Query) -> waiters.Reply {
  @waiting.answer(query, key => if @ready.any(test => test.bytes == key) { 1 } else { 0 })
}

fn Lines.set_ready(edit self, take tests: Set<Name>) {
  @ready = tests
  for test in @ready { @waiting.wake(test, 1) }
}

type Attempt = dispatched(Answer) | failed(error.Error)

// Waits in line until a batch has been dispatched for `order`.
pub fn wait_for_batch(edit connection: listener.Connection, order: Order) -> Answer {
  attempt = waiters.wait_in_queue(
    edit connection,
    [order.test],
    forever,
    waiters.WaitOptions {},
    query => Lobby.answer(query),
    _ => try_dispatch(order),
  ) else fail listener.EndReason.draining

  match take attempt {
    :dispatched(answer) => answer
    :failed(failure) => fail failure
  }
}

// Returns none if the analyst should go on waiting.
fn try_dispatch(order: Order) -> Attempt? {
  answer = engine.execute(:dispatch(order, Clock.now())) catch e {
    return match e {
      Refusal(_) => none
      error.Error(failure) => :failed(failure)
    }
  }

  :dispatched(answer)
}
