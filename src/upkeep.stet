// The server's background work. It tells the lobby what the Lab can dispatch, and sets lapsed
// bottles aside.
import tasks
import server/state_machine
import ./engine
import ./lobby { Lobby }

// Bottles lapse without any command, so the Lab is also looked at this often.
const interval = 1s

pub fn run() {
  while not tasks.is_canceled() {
    state_machine.on_change().watch(watch => {
      catch_up() catch e {
        if not tasks.is_canceled() { Log.line("can't bring the queue up to date: {e}") }
      }

      _ = watch.wait(interval)
    })
  }
}

fn catch_up() {
  // The lobby is told of every test that's ready.
  claim after engine.look_up returned :outlook(outlook) {
    Lobby.set_ready(outlook.ready_tests) called
  }

  outlook = engine.outlook()
  Lobby.set_ready(outlook.ready_tests)
  if outlook.has_overdue {
    _ = engine.execute(:set_aside_lapsed(Clock.now()))
    Log.line("lapsed bottles were set aside, and are on the re-collection report")
  }
}
