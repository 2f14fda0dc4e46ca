// Runs commands and queries on the Lab one at a time, and saves each command before it's answered.
import error
import server/state_machine
import ./answers { Answer }
import ./batches { Batch, BatchNumber, Order }
import ./bottles { Name }
import ./commands { Command }
import ./holding { Misfit }
import ./intake { HoldingTimes }
import ./lab { Lab, ListSizes }
import ./lapses { Doubts }
import ./queries { Finding, Outlook, Query }
import ./refusal { Refusal }
import ./requests { Question }

pub shared port Engine = state_machine.Machine<Lab, Command, Query, Answer, Refusal, Finding>

// Loads the Lab from `folder`, and keeps it there for as long as `serve` runs.
pub fn run(folder: Path, holding_times: HoldingTimes, serve: concurrent fn() fails error.Error) {
  config = state_machine.Config<Command> { may_grow: may_grow }
  state_machine.run(
    Engine,
    folder,
    Lab.new,
    config,
    commands.apply,
    queries.look_up,
    serve,
    precheck: (state, command) => holding.refuse_misfits(state, command, holding_times),
    keys: state_machine.Keys<Query, Answer> { changed_by: no_keys, read_by: key_of_a_peek },
  )
}

// When memory is short, only deliveries are refused, so the queue can still be worked off.
fn may_grow(command: Command) -> Bool { command is :receive_timed(_, _) }

// A query waits until all earlier commands are saved. The library's only way round that is to name
// a key that the query reads, and it then waits for the commands that change that key. So a peek
// reads a key that none changes.
fn key_of_a_peek(query: Query) -> Text? {
  if query is :peek_for_starts(_, _) { "peek" } else { none }
}

fn no_keys(_answer: Answer) -> List<Text> { [] }

pub fn execute(take command: Command) -> Answer {
  proved require command is not :dispatch(_, _) | :finish_unrecorded(_, _) | :clear_unrecorded(_, _)
  proved require command is not :receive_untimed(_)

  state_machine.execute(Engine, command)
}

// This is apart from `execute` so that main can limit who calls it.
pub fn dispatch(order: Order, now: Moment) -> (BatchNumber, Batch) {
  :batch(number, batch) = state_machine.execute(Engine, :dispatch(order, now))
    else panic("a dispatch is answered with a batch")
  (number, batch)
}

pub fn ask(take question: Question) -> Answer {
  match take look_up(:question(question, Clock.now())) {
    :answer(answer) => answer
    :refusal(refusal) => fail refusal
    else => wrong_finding()
  }
}

pub fn list_sizes() -> ListSizes {
  :list_sizes(sizes) = look_up(:list_sizes(Clock.now())) else wrong_finding()
  sizes
}

pub fn outlook() -> Outlook {
  :outlook(found) = look_up(:outlook(Clock.now())) else wrong_finding()
  found
}

pub fn longest_misfit(holding_times: HoldingTimes) -> Misfit? {
  :misfit(found) = look_up(:misfit(holding_times, Clock.now())) else wrong_finding()
  found
}

// This is the one query that doesn't wait for the disk, so no client may be told what it found.
pub fn peek_for_starts(doubts: Doubts, take starting: List<BatchNumber>) -> Bool {
  :may_have_started(found) = look_up(:peek_for_starts(doubts, starting)) else wrong_finding()
  found
}

pub fn started_among(labels: [Name]) -> List<Name> {
  :started(found) = look_up(:started_among(labels)) else wrong_finding()
  found
}

fn look_up(take query: Query) -> Finding { state_machine.look_up(Engine, query) }

fn wrong_finding() -> never {
  panic("`queries.look_up` gives each query its own kind of finding")
}
