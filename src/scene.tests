// Helpers for tests that run the real main on a simulated network, disk and clock.
import time
import server/scenarios { close, start, start_command, wait, write_bytes }
import ./main

pub const settings: [Str] = [
  "--listen", "127.0.0.1:8090", "--data", "data", "--test", "nitrate=48h", "--test", "ecoli=8h",
]

// The scene's clock starts at 09:00 UTC on 2027-03-01.
pub fn with_server(scenario: fn()) { scenarios.run(main.main, settings: settings, scenario) }

// Sends a request on the named connection, which stays open. Returns the reply's lines, which are
// empty if none came in time.
pub fn send(connection: Str, request: Str, timeout: Duration = 1s) -> List<Text> {
  exchange(connection, "{request}\n", timeout)
}

// This waits long enough for a slow disk.
pub fn send_patiently(connection: Str, request: Str) -> List<Text> {
  send(connection, request, 20s)
}

// Returns what has arrived for a request that was sent earlier.
pub fn hear(connection: Str) -> List<Text> { exchange(connection, "", 1s) }

fn exchange(connection: Str, text: Str, timeout: Duration) -> List<Text> {
  write_bytes(connection, text, timeout).bytes().utf8_lossy().lines().map(line => Text(line))
}

// Returns when the reply that was just returned arrived. A scene hands one over 100 ms late.
pub fn time_heard() -> Moment { Clock.now() - 100ms }

// Returns the request that enters these bottles. Each is a delivery's line, but a collection time
// on the scene's first day can be written short, as in "sample S1 ecoli 08:00".
pub fn delivery(bottles: [Text]) -> Text {
  lines = bottles.map(bottle => {
    if bottle.cut_last(' ') is (details, some(time)) and time.size == "08:00".size {
      "{details} 2027-03-01T{time}:00Z"
    } else {
      bottle
    }
  })

  "receive {bottles.size}\n{lines.join("\n")}"
}

// Returns the line for an ecoli bottle that expires then. `bottle` is written as in "sample S1".
pub fn expiring_at(bottle: Str, expires: Moment) -> Text {
  "{bottle} ecoli {text_of(expires - 8h)}"
}

pub fn deliver(bottles: [Text]) { expect ask(delivery(bottles)).first() == "OK {bottles.size}" }

// Shortens a batch to its number and labels, as in "1: B1 S1 S1". Any other reply is left whole.
pub fn summary(reply: [Text]) -> Text {
  heading = reply.get(1)?.strip_prefix("batch ") else return reply.join("\n")
  labels = reply[2..].map(line => line.words().list()[2])
  "{heading.cut(' ').0}: {labels.join(" ")}"
}

pub fn next_batch(analyst: Str, test: Str = "ecoli", rack: Int = 3) -> Text {
  summary(send(analyst, "next {test} {rack} {analyst}"))
}

// Uses a new connection, since a restart or a minute of silence would close an old one.
pub fn ask(request: Str) -> List<Text> {
  reply = send("desk", request)
  close("desk")
  reply
}

pub fn refusal(request: Str) -> Text {
  [line] = ask(request) else panic("a refusal is one line")
  expect line.starts_with("ERR ")
  line.words().list()[1]
}

// Returns the state in the first line of a trace, such as "pending".
pub fn state_in(line: Str) -> Text { line.words().list()[3] }

pub fn state_of(label: Str) -> Text { state_in(ask("trace {label}")[1]) }

// Returns the time that ends a line, which has to be between `sent` and now.
pub fn time_given(line: Str, sent: Moment) -> Text {
  word = line.cut_last(' ').1 else panic("a line has several words")
  expect time.parse(word) is some(at) and sent <= at <= Clock.now()
  word
}

pub fn text_of(at: Moment) -> Text { "{time.Timestamp.of(at)}" }

pub fn wait_until(at: Moment) { wait(at - Clock.now()) }

pub fn next_second() -> Moment {
  second = Clock.now().round_up(1s)
  wait_until(second)
  second
}

// `tests` is written as in "ecoli=8h nitrate=48h".
fn options_for(tests: Str) -> Text {
  "--listen 127.0.0.1:8090 --data data {tests.words().map(test => "--test {test}").join(" ")}"
}

pub fn start_with(tests: Str) { start(options_for(tests).words().map(word => Text(word))) }

// Returns the message of a server that has to refuse these tests before it listens.
pub fn refused_start(tests: Str) -> Text {
  server = start_command(options_for(tests))
  expect server.wait_for_exit(5s) == 2
  expect server.stdout() == ""
  server.stderr()
}
