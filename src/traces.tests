// Follows bottles from their delivery to their records, with the replies that the lab asked for.
import time
import server/scenarios { close, kill, send_sigterm, start, wait }
import ./scene { send, summary, with_server }

with scenarios

// Uses a new connection, since a restart would close an old one.
fn ask(request: Str) -> List<Text> {
  reply = send("desk", request)
  close("desk")
  reply
}

fn refusal(request: Str) -> Text {
  [line] = ask(request) else panic("a refusal is one line")
  expect line.starts_with("ERR ")
  line.words().list()[1]
}

fn text_of(at: Moment) -> Text { "{time.Timestamp.of(at)}" }

// Each bottle is written as in "sample S1", with its expiry.
fn receive(bottles: [(Str, Moment)]) {
  lines = bottles.map(((bottle, expires)) => "{bottle} ecoli {text_of(expires - 8h)}")
  expect ask("receive {lines.size}\n{lines.join("\n")}")[0] == "OK {lines.size}"
}

fn wait_until(at: Moment) { wait(at - Clock.now()) }

fn next_second() -> Moment {
  second = Clock.now().round_up(1s)
  wait_until(second)
  second
}

// Returns the time that ends a line, which has to be between `sent` and now.
fn time_given(line: Str, sent: Moment) -> Text {
  word = line.cut_last(' ').1 else panic("a line has several words")
  expect time.parse(word) is some(at) and sent <= at <= Clock.now()
  word
}

// Returns the reply to `start`.
fn start_with_a_lapsed_sample(t: Moment) -> List<Text> {
  receive([
    ("blank B1", t + 1h),
    ("sample S1", t + 3s),
    ("sample S2", t + 8s),
    ("sample S3", t + 2h),
  ])
  expect summary(ask("next ecoli 24 ana")) == "1: B1 S1 S2 S3 S3"
  expect ask("trace S2")
    == [Text("OK 7"), "sample S2 ecoli out deadline {text_of(t + 8s)}"] + ask("show 1")[1..]
  expect refusal("start 1 ben") == "not_yours"
  expect refusal("start 9 ana") == "not_open"
  expect refusal("trace S9") == "unknown_label"

  wait_until(t + 4s)
  expect ask("lapsed") == ["OK 1", "sample S1 ecoli lapsed {text_of(t + 3s)}"]
  expect ask("trace S1") == ["OK 1", "sample S1 ecoli lapsed deadline {text_of(t + 3s)}"]
  expect refusal("clear S1") == "in_batch"
  expect refusal("done 1 ana") == "not_started"

  sent = Clock.now()
  started = ask("start 1 ana")
  expect started == [
    "OK 6",
    "batch 1 ecoli ana started {time_given(started[1], sent)}",
    "1 blank B1 expires {text_of(t + 1h)}",
    "2 skip S1 lapsed {text_of(t + 3s)}",
    "3 sample S2 expires {text_of(t + 8s)}",
    "4 sample S3 expires {text_of(t + 2h)}",
    "5 duplicate S3 expires {text_of(t + 2h)}",
  ]
  started
}

fn run_past_an_expiry(t: Moment, started: [Text]) {
  expect refusal("start 1 ana") == "started"
  expect refusal("return 1 ana") == "started"
  expect refusal("return 1 ben") == "not_yours"
  expect ask("clear S1") == ["OK 0"]
  expect ask("trace S1") == ["OK 1", "sample S1 ecoli cleared deadline {text_of(t + 3s)}"]

  wait_until(t + 9s)
  expect ask("lapsed") == ["OK 0"]
  expect ask("batches") == ["OK 1", started[1]]
  expect ask("show 1") == started
  expect ask("trace S2")[1] == "sample S2 ecoli started deadline {text_of(t + 8s)}"
}

fn finish_through_restarts(t: Moment, started: [Text]) {
  kill()
  start([])
  sent = Clock.now()
  expect ask("done 1 ana") == ["OK 0"]
  expect refusal("show 1") == "not_open"

  record = ask("trace S2")
  expect record[..3] == [
    "OK 7",
    "sample S2 ecoli run deadline {text_of(t + 8s)}",
    "{started[1]} done {time_given(record[2], sent)}",
  ]
  expect record[3..] == started[2..]

  send_sigterm()
  start([])
  expect ask("trace S2") == record
}

fn return_for_a_lapsed_blank(u: Moment) {
  receive([("blank B2", u + 2s), ("sample S4", u + 1h)])
  expect summary(ask("next ecoli 3 ben")) == "2: B2 S4 S4"

  wait_until(u + 3s)
  blank = "blank B2 ecoli lapsed {text_of(u + 2s)}"
  expect refusal("start 2 ben") == "lapsed"
  expect ask("lapsed") == ["OK 1", blank]
  expect ask("return 2 ben") == ["OK 2", blank, "sample S4 ecoli expires {text_of(u + 1h)}"]
  expect ask("trace S4") == ["OK 1", "sample S4 ecoli pending deadline {text_of(u + 1h)}"]
  expect ask("clear B2") == ["OK 0"]
}

fn finish_with_no_start(u: Moment) {
  receive([("blank B3", u + 2h)])
  expect summary(ask("next ecoli 3 ben")) == "3: B3 S4 S4"
  sent = Clock.now()
  expect ask("done 3 ben") == ["OK 0"]

  record = ask("trace B3")
  done = time_given(record[2], sent)
  expect record == [
    "OK 5",
    "blank B3 ecoli run deadline {text_of(u + 2h)}",
    "batch 3 ecoli ben started {done} done {done}",
    "1 blank B3 expires {text_of(u + 2h)}",
    "2 sample S4 expires {text_of(u + 1h)}",
    "3 duplicate S4 expires {text_of(u + 1h)}",
  ]
}

fn return_for_a_lapsed_only_sample(v: Moment) {
  receive([("blank B4", v + 1h), ("sample S5", v + 2s)])
  expect summary(ask("next ecoli 24 ana")) == "4: B4 S5 S5"

  wait_until(v + 3s)
  sample = "sample S5 ecoli lapsed {text_of(v + 2s)}"
  blank = "blank B4 ecoli expires {text_of(v + 1h)}"
  expect refusal("start 4 ana") == "lapsed"
  expect ask("batches") == ["OK 1", "batch 4 ecoli ana lapsed {text_of(v + 2s)}"]
  expect ask("lapsed") == ["OK 1", sample]
  expect ask("return 4 ana") == ["OK 2", sample, blank]
  expect ask("pending") == ["OK 1", blank]
}

test "four batches are started, finished or returned, and their bottles are traced" {
  with_server(() => {
    t = next_second()
    started = start_with_a_lapsed_sample(t)
    run_past_an_expiry(t, started)
    finish_through_restarts(t, started)

    u = next_second()
    return_for_a_lapsed_blank(u)
    finish_with_no_start(u)

    return_for_a_lapsed_only_sample(next_second())
  })
}
