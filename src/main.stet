// The queue server. README.md says how to run it, and describes its protocol.
import cli
import error
import net
import system
import tasks
import server/listener
import server/state_machine
import ./bottles { Name }
import ./engine { Engine }
import ./holding
import ./intake { HoldingTimes }
import ./lapses { Starts, StartsUnderWay }
import ./lobby { Lines, Lobby }
import ./memory
import ./replies
import ./talk
import ./upkeep

// Only `dispatch_fresh` forms a batch, so each one gets its last look at the clock.
claim never uses engine.dispatch except [lobby.dispatch_fresh]
claim never uses Engine except [engine.run, engine.execute, engine.dispatch, engine.look_up]

// Every other answer is checked for starts that came while it waited for the disk.
claim never uses replies.answered except [lapses.reply, lobby.dispatch_fresh]

// Whether a bottle has lapsed is judged by the clock's latest reading.
claim before engine.execute(command) inside talk.serve_request, upkeep.catch_up {
  if command is :set_aside_lapsed(now)
      | :start_batch(_, _, now)
      | :finish_run(_, _, now)
      | :report_broken(_, now)
      | :clear_bottle(_, now) {
    last Clock.now returned now
  }
}

claim before engine.look_up(query) inside talk.serve_request,
    upkeep.catch_up,
    holding.check_at_start {
  if query is :question(_, now) | :list_sizes(now) | :outlook(now) | :misfit(_, now) {
    last Clock.now returned now
  }
}

type HoldingTime = Duration where 0s < it <= 87_600h, "has to be above 0, and ten years at most"

// Queues seawater samples, and sends them to analysts in batches.
data Options {
  listen: net.Address,               // where clients connect
  data: cli.File,                    // the folder that holds the queue
  tests: List<(Name, HoldingTime)>,  // a test and its holding time, as in nitrate=48h
}
  where tests.size > 0, "give at least one --test",
    Set.of(tests.map(((name, _)) => name)).size == tests.size, "a --test is given twice"

Options is cli.Cli { tests as "--test NAME=TIME" }

// The exit code is 2 for a bad option, or one that doesn't fit the bottles on hand. It's 3 if the
// data is in use, 4 if it's damaged, and 1 for any other failure.
fn main() {
  system.private_file_modes()  // so that this machine's other users can't read what it saves
  run(talk.options)
}

// This is apart from `main` so that a test can give the server fewer connections.
pub fn run(limits: listener.Options) {
  options = cli.read<Options>("holding-queue")
  holding_times: HoldingTimes =
    Map.of(options.tests, ((name, holding_time)) => (name, holding_time))
  with Engine = state_machine.new(),
      Lobby = Lines.new(memory.seat_count(limits)),
      Starts = StartsUnderWay.new() {
    engine.run(
      options.data.path(),
      holding_times,
      () => serve(options.listen, limits, holding_times),
    )
  }
}

fn serve(address: net.Address, limits: listener.Options, holding_times: HoldingTimes) {
  memory.check_at_start()
  holding.check_at_start(holding_times)
  has_listened = listener.serve(
    address.host,
    address.port,
    limits,
    port => Console.line("listening on {address.line_with_port(port)}"),
    connection => talk.handle_connection(edit connection, holding_times),
    talk.send_goodbye,
    background: () => _ = tasks.all(upkeep.run, lobby.usher),
  )
  if not has_listened { fail error.other("the server couldn't listen") }
}
