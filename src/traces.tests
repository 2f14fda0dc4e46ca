// Follows bottles from their delivery to their records, with the replies that the lab asked for.
import server/scenarios { kill, send_sigterm, start }
import ./scene {
  ask, deliver, delivery, expiring_at, next_second, refusal, summary, text_of, time_given,
  wait_until, with_server,
}

with scenarios

// Returns the reply to `start`.
fn start_with_a_lapsed_sample(t: Moment) -> List<Text> {
  deliver([
    expiring_at("blank B1", t + 1h),
    expiring_at("sample S1", t + 3s),
    expiring_at("sample S2", t + 8s),
    expiring_at("sample S3", t + 2h),
  ])
  expect summary(ask("next ecoli 24 ana")) == "1: B1 S1 S2 S3 S3"
  expect ask("trace S2")
    == [Text("OK 7"), "sample S2 ecoli out deadline {text_of(t + 8s)}"] + ask("show 1")[1..]
  expect refusal("start 1 ben") == "not_yours"
  expect refusal("start 9 ana") == "not_open"
  expect refusal("trace S9") == "unknown_label"

  wait_until(t + 4s)
  expect ask("lapsed") == ["OK 1", "sample S1 ecoli lapsed {text_of(t + 3s)}"]
  expect ask("trace S1") == ["OK 1", "sample S1 ecoli lapsed deadline {text_of(t + 3s)}"]
  expect refusal("clear S1") == "in_batch"
  expect refusal("done 1 ana") == "not_started"

  sent = Clock.now()
  started = ask("start 1 ana")
  expect started == [
    "OK 6",
    "batch 1 ecoli ana started {time_given(started[1], sent)}",
    "1 blank B1 expires {text_of(t + 1h)}",
    "2 skip S1 lapsed {text_of(t + 3s)}",
    "3 sample S2 expires {text_of(t + 8s)}",
    "4 sample S3 expires {text_of(t + 2h)}",
    "5 duplicate S3 expires {text_of(t + 2h)}",
  ]
  started
}

fn run_past_an_expiry(t: Moment, started: [Text]) {
  expect refusal("start 1 ana") == "started"
  expect refusal("return 1 ana") == "started"
  expect refusal("return 1 ben") == "not_yours"
  expect ask("clear S1") == ["OK 0"]
  expect ask("trace S1") == ["OK 1", "sample S1 ecoli cleared deadline {text_of(t + 3s)}"]

  wait_until(t + 9s)
  expect ask("lapsed") == ["OK 0"]
  expect ask("batches") == ["OK 1", started[1]]
  expect ask("show 1") == started
  expect ask("trace S2")[1] == "sample S2 ecoli started deadline {text_of(t + 8s)}"
}

fn finish_through_restarts(t: Moment, started: [Text]) {
  kill()
  start([])
  sent = Clock.now()
  expect ask("done 1 ana") == ["OK 0"]
  expect refusal("show 1") == "not_open"

  record = ask("trace S2")
  expect record[..3] == [
    "OK 7",
    "sample S2 ecoli run deadline {text_of(t + 8s)}",
    "{started[1]} done {time_given(record[2], sent)}",
  ]
  expect record[3..] == started[2..]

  send_sigterm()
  start([])
  expect ask("trace S2") == record
}

fn return_for_a_lapsed_blank(u: Moment) {
  deliver([expiring_at("blank B2", u + 2s), expiring_at("sample S4", u + 1h)])
  expect summary(ask("next ecoli 3 ben")) == "2: B2 S4 S4"

  wait_until(u + 3s)
  blank = "blank B2 ecoli lapsed {text_of(u + 2s)}"
  expect refusal("start 2 ben") == "lapsed"
  expect ask("lapsed") == ["OK 1", blank]
  expect ask("return 2 ben") == ["OK 2", blank, "sample S4 ecoli expires {text_of(u + 1h)}"]
  expect ask("trace S4") == ["OK 1", "sample S4 ecoli pending deadline {text_of(u + 1h)}"]
  expect ask("clear B2") == ["OK 0"]
}

fn finish_with_no_start(u: Moment) {
  deliver([expiring_at("blank B3", u + 2h)])
  expect summary(ask("next ecoli 3 ben")) == "3: B3 S4 S4"
  sent = Clock.now()
  expect ask("done 3 ben") == ["OK 0"]

  record = ask("trace B3")
  done = time_given(record[2], sent)
  expect record == [
    "OK 5",
    "blank B3 ecoli run deadline {text_of(u + 2h)}",
    "batch 3 ecoli ben started {done} done {done}",
    "1 blank B3 expires {text_of(u + 2h)}",
    "2 sample S4 expires {text_of(u + 1h)}",
    "3 duplicate S4 expires {text_of(u + 1h)}",
  ]
}

fn return_for_a_lapsed_only_sample(v: Moment) {
  deliver([expiring_at("blank B4", v + 1h), expiring_at("sample S5", v + 2s)])
  expect summary(ask("next ecoli 24 ana")) == "4: B4 S5 S5"

  wait_until(v + 3s)
  sample = "sample S5 ecoli lapsed {text_of(v + 2s)}"
  blank = "blank B4 ecoli expires {text_of(v + 1h)}"
  expect refusal("start 4 ana") == "lapsed"
  expect ask("batches") == ["OK 1", "batch 4 ecoli ana lapsed {text_of(v + 2s)}"]
  expect ask("lapsed") == ["OK 1", sample]
  expect ask("return 4 ana") == ["OK 2", sample, blank]
  expect ask("pending") == ["OK 1", blank]
}

// Returns the second at which the last of them began.
fn close_four_batches() -> Moment {
  t = next_second()
  started = start_with_a_lapsed_sample(t)
  run_past_an_expiry(t, started)
  finish_through_restarts(t, started)

  u = next_second()
  return_for_a_lapsed_blank(u)
  finish_with_no_start(u)

  v = next_second()
  return_for_a_lapsed_only_sample(v)
  v
}

test "four batches are started, finished or returned, and their bottles are traced" {
  with_server(() => _ = close_four_batches())
}

fn break_waiting_bottles(v: Moment, w: Moment) {
  deliver([
    expiring_at("blank B5", w + 2h),
    expiring_at("sample S6", w + 10m),
    expiring_at("sample S7", w + 20m),
    expiring_at("sample S8", w + 30m),
    expiring_at("sample S9", w + 40m),
  ])
  for label in ["S6", "B4"] { expect ask("broken {label}") == ["OK 0"] }
  expect ask("pending") == [
    "OK 4",
    "sample S7 ecoli expires {text_of(w + 20m)}",
    "sample S8 ecoli expires {text_of(w + 30m)}",
    "sample S9 ecoli expires {text_of(w + 40m)}",
    "blank B5 ecoli expires {text_of(w + 2h)}",
  ]
  expect ask("trace S6") == ["OK 1", "sample S6 ecoli broken deadline {text_of(w + 10m)}"]
  expect ask("lapsed") == [
    "OK 3",
    "sample S5 ecoli lapsed {text_of(v + 2s)}",
    "sample S6 ecoli broken {text_of(w + 10m)}",
    "blank B4 ecoli broken {text_of(v + 1h)}",
  ]
}

fn clear_broken_bottles(w: Moment) {
  for label in ["S6", "S5", "S1", "S2"] { expect refusal("broken {label}") == "too_late" }
  expect refusal("broken Z1") == "unknown_label"
  for label in ["S5", "S6", "B4"] { expect ask("clear {label}") == ["OK 0"] }
  expect ask("trace S6") == ["OK 1", "sample S6 ecoli cleared deadline {text_of(w + 10m)}"]
  expect refusal(delivery(["sample S6 ecoli {text_of(w)}"])) == "label_in_use"
}

// Batch 5's positions, where `role` is what the broken sample's is called.
fn rack_with_a_broken_sample(w: Moment, role: Str) -> List<Text> {
  [
    "1 blank B5 expires {text_of(w + 2h)}",
    "2 sample S7 expires {text_of(w + 20m)}",
    "3 {role} S8 broken {text_of(w + 30m)}",
    "4 sample S9 expires {text_of(w + 40m)}",
    "5 duplicate S9 expires {text_of(w + 40m)}",
  ]
}

fn break_a_sample_in_the_rack(w: Moment) {
  expect summary(ask("next ecoli 24 ana")) == "5: B5 S7 S8 S9 S9"
  expect ask("broken S8") == ["OK 0"]
  expect ask("lapsed") == ["OK 1", "sample S8 ecoli broken {text_of(w + 30m)}"]
  expect refusal("clear S8") == "in_batch"
  expect refusal("done 5 ana") == "not_started"
  expect ask("show 5")
    == [Text("OK 6"), "batch 5 ecoli ana expires {text_of(w + 20m)}"]
      + rack_with_a_broken_sample(w, "sample")
}

fn skip_the_broken_sample(w: Moment) {
  kill()
  start([])
  start_sent = Clock.now()
  started = time_given(ask("start 5 ana")[1], start_sent)
  expect refusal("broken S7") == "too_late"
  expect ask("clear S8") == ["OK 0"]
  done_sent = Clock.now()
  expect ask("done 5 ana") == ["OK 0"]

  record = ask("trace S7")
  expect record[..3] == [
    "OK 7",
    "sample S7 ecoli run deadline {text_of(w + 20m)}",
    "batch 5 ecoli ana started {started} done {time_given(record[2], done_sent)}",
  ]
  expect record[3..] == rack_with_a_broken_sample(w, "skip")

  send_sigterm()
  start([])
  expect ask("trace S7") == record
}

fn return_a_broken_sample_after_its_expiry(x: Moment) {
  deliver([
    expiring_at("blank B6", x + 2h),
    expiring_at("sample S10", x + 3s),
    expiring_at("sample S11", x + 1h),
  ])
  expect summary(ask("next ecoli 24 ben")) == "6: B6 S10 S11 S11"
  expect ask("broken S10") == ["OK 0"]

  wait_until(x + 4s)
  sample = "sample S10 ecoli broken {text_of(x + 3s)}"
  expect ask("lapsed") == ["OK 1", sample]
  expect ask("batches") == ["OK 1", "batch 6 ecoli ben lapsed {text_of(x + 3s)}"]
  expect ask("return 6 ben") == [
    "OK 3",
    sample,
    "sample S11 ecoli expires {text_of(x + 1h)}",
    "blank B6 ecoli expires {text_of(x + 2h)}",
  ]
  expect summary(ask("next ecoli 24 ben")) == "7: B6 S11 S11"
}

test "bottles break in the queue and in the rack, and are collected again" {
  with_server(() => {
    v = close_four_batches()
    w = next_second()
    break_waiting_bottles(v, w)
    clear_broken_bottles(w)
    break_a_sample_in_the_rack(w)
    skip_the_broken_sample(w)
    return_a_broken_sample_after_its_expiry(next_second())
  })
}

test "done doesn't advise a start that would be refused" {
  with_server(() => {
    t = next_second()
    deliver([
      expiring_at("sample S1", t + 10m),
      expiring_at("sample S2", t + 20m),
      expiring_at("blank B1", t + 3s),
      expiring_at("blank B2", t + 1h),
    ])
    expect summary(ask("next ecoli 24 ana")) == "1: B1 S1 S2 S2"

    wait_until(t + 4s)
    for verb in ["done", "start"] {
      expect ask("{verb} 1 ana")
        == ["ERR lapsed the blank or every sample of batch 1 has lapsed, so return it"]
    }

    expect refusal("done 1 ben") == "not_yours"
    expect ask("return 1 ana")[0] == "OK 3"
    expect summary(ask("next ecoli 24 ana")) == "2: B2 S1 S2 S2"
    expect ask("broken S1") == ["OK 0"]
    expect refusal("done 2 ana") == "not_started"
    expect ask("broken S2") == ["OK 0"]
    for verb in ["done", "start"] {
      expect ask("{verb} 2 ana")
        == ["ERR lapsed the blank or the duplicated sample of batch 2 is broken, so return it"]
    }
  })
}
