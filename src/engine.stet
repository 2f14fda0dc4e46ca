// Runs commands on the Lab one at a time, and saves each before it's answered. A restart runs the
// saved commands again, so a command that depends on the time carries it.
import bytes { Bytes }
import error
import server/state_machine
import ./batches { Batch, BatchNumber, Order }
import ./bottles { Bottle, Name }
import ./lab { Lab }
import ./refusal { Refusal }

pub type Command =
  | receive(List<Bottle>)
  | dispatch(Order, now: Moment)
  | finish_batch(BatchNumber, analyst: Name)
  | return_batch(BatchNumber, analyst: Name)
  | set_aside_lapsed(now: Moment)
  | clear(label: Name, now: Moment)

pub Command is Bytes

pub type Query =
  | pending(now: Moment)
  | lapsed(now: Moment)
  | open_batches
  | show(BatchNumber)
  | outlook(now: Moment)

pub type Answer =
  | done
  | bottles(List<Bottle>)
  | lapsed(List<Bottle>)
  | batch(BatchNumber, Batch)
  | no_batch(BatchNumber)
  | batches(List<(BatchNumber, Batch)>)
  | outlook(Outlook)

// What the background work needs to know.
pub data Outlook { ready_tests: Set<Name>, has_overdue: Bool }

pub shared port Engine = state_machine.Machine<Lab, Command, Query, Answer, Refusal, Answer>

// Loads the Lab from `folder`, and keeps it there for as long as `serve` runs.
pub fn run(folder: Path, serve: concurrent fn() fails error.Error) {
  config = state_machine.Config<Command> { may_grow: may_grow }
  state_machine.run(Engine, folder, Lab.new, config, apply, answer, serve)
}

pub fn execute(take command: Command) -> Answer { state_machine.execute(Engine, command) }

pub fn look_up(take query: Query) -> Answer { state_machine.look_up(Engine, query) }

// When memory is short, only deliveries are refused, so the queue can still be worked off.
fn may_grow(command: Command) -> Bool { command is :receive(_) }

fn apply(edit state: Lab, command: Command) -> Answer {
  match command {
    :receive(delivery) => {
      state.receive(delivery)
      :bottles(delivery)
    }
    :dispatch(order, now) => {
      (number, batch) = state.dispatch(order, now)
      :batch(number, batch)
    }
    :finish_batch(number, analyst) => {
      state.finish_batch(number, analyst)
      :done
    }
    :return_batch(number, analyst) => :bottles(state.return_batch(number, analyst))
    :set_aside_lapsed(now) => {
      state.set_aside_lapsed(now)
      :done
    }
    :clear(label, now) => {
      state.clear(label, now)
      :done
    }
  }
}

fn answer(state: Lab, query: Query) -> Answer {
  match query {
    :pending(now) => :bottles(state.pending(now))
    :lapsed(now) => :lapsed(state.lapsed(now))
    :open_batches => :batches(state.open_batches.map((number, batch) => (number, batch)))
    :show(number) => :batch(number, state.open_batches.get(number) else return :no_batch(number))
    :outlook(now) =>
      :outlook(Outlook { ready_tests: state.ready_tests(now), has_overdue: state.has_overdue(now) })
  }
}
