// Runs commands on the Lab one at a time, and saves each before it's answered. A restart runs the
// saved commands again, so a command that depends on the time carries it.
import bytes { Bytes }
import error
import server/state_machine
import ./bottles { Bottle }
import ./lab { Lab }
import ./refusal { Refusal }

pub type Command = receive(List<Bottle>)
pub Command is Bytes

pub type Query = pending(now: Moment)

pub type Answer = bottles(List<Bottle>)

pub shared port Engine = state_machine.Machine<Lab, Command, Query, Answer, Refusal, Answer>

// Loads the Lab from `folder`, and keeps it there for as long as `serve` runs.
pub fn run(folder: Path, serve: concurrent fn() fails error.Error) {
  config = state_machine.Config<Command> {}
  state_machine.run(Engine, folder, Lab.new, config, apply, answer, serve)
}

pub fn execute(take command: Command) -> Answer { state_machine.execute(Engine, command) }

pub fn look_up(take query: Query) -> Answer { state_machine.look_up(Engine, query) }

fn apply(edit state: Lab, command: Command) -> Answer {
  match command {
    :receive(delivery) => {
      state.receive(delivery)
      :bottles(delivery)
    }
  }
}

fn answer(state: Lab, query: Query) -> Answer {
  match query {
    :pending(now) => :bottles(state.pending(now))
  }
}
