// Follows bottles from their delivery to their records, with the replies that the lab asked for.
import server/scenarios { kill, send_sigterm, start }
import ./scene {
  ask, deliver, delivery, expiring_at, next_second, refusal, summary, text_of, time_given,
  wait_until, with_server,
}

with scenarios

// Returns the reply to `start`.
fn start_with_a_lapsed_sample(t: Moment) -> List<Text> {
  deliver([
    expiring_at("blank B1", t + 1h),
    expiring_at("sample S1", t + 3s),
    expiring_at("sample S2", t + 8s),
    expiring_at("sample S3", t + 2h),
  ])
  expect summary(ask("next ecoli 24 ana")) == "1: B1 S1 S2 S3 S3"
  expect ask("trace S2")
    == [Text("OK 7"), "sample S2 ecoli out deadline {text_of(t + 8s)}"] + ask("show 1")[1..]
  expect refusal("start 1 ben") == "not_yours"
  expect refusal("start 9 ana") == "not_open"
  expect refusal("trace S9") == "unknown_label"

  wait_until(t + 4s)
  expect ask("lapsed") == ["OK 1", "sample S1 ecoli lapsed {text_of(t + 3s)}"]
  expect ask("trace S1") == ["OK 1", "sample S1 ecoli lapsed deadline {text_of(t + 3s)}"]
  expect refusal("clear S1") == "in_batch"
  expect refusal("done 1 ana") == "not_started"

  sent = Clock.now()
  started = ask("start 1 ana")
  expect started == [
    "OK 6",
    "batch 1 ecoli ana started {time_given(started[1], sent)}",
    "1 blank B1 expires {text_of(t + 1h)}",
    "2 skip S1 lapsed {text_of(t + 3s)}",
    "3 sample S2 expires {text_of(t + 8s)}",
    "4 sample S3 expires {text_of(t + 2h)}",
    "5 duplicate S3 expires {text_of(t + 2h)}",
  ]
  started
}

fn run_past_an_expiry(t: Moment, started: [Text]) {
  expect refusal("start 1 ana") == "started"
  expect refusal("return 1 ana") == "started"
  expect refusal("return 1 ben") == "not_yours"
  expect ask("clear S1") == ["OK 0"]
  expect ask("trace S1") == ["OK 1", "sample S1 ecoli cleared deadline {text_of(t + 3s)}"]

  wait_until(t + 9s)
  expect ask("lapsed") == ["OK 0"]
  expect ask("batches") == ["OK 1", started[1]]
  expect ask("show 1") == started
  expect ask("trace S2")[1] == "sample S2 ecoli started deadline {text_of(t + 8s)}"
}

fn finish_through_restarts(t: Moment, started: [Text]) {
  kill()
  start([])
  sent = Clock.now()
  expect ask("done 1 ana") == ["OK 0"]
  expect refusal("show 1") == "not_open"

  record = ask("trace S2")
  expect record[..3] == [
    "OK 7",
    "sample S2 ecoli run deadline {text_of(t + 8s)}",
    "{started[1]} done {time_given(record[2], sent)}",
  ]
  expect record[3..] == started[2..]

  send_sigterm()
  start([])
  expect ask("trace S2") == record
}

test "a batch skips a lapsed sample, runs past another's expiry, and leaves a lasting record" {
  with_server(() => {
    t = next_second()
    started = start_with_a_lapsed_sample(t)
    run_past_an_expiry(t, started)
    finish_through_restarts(t, started)

    // The restarts have forgotten no label, and no batch's number.
    for label in ["S1", "S2"] { expect refusal("broken {label}") == "too_late" }
    deliver([expiring_at("blank B2", t + 1h), expiring_at("sample S4", t + 1h)])
    expect summary(ask("next ecoli 3 ben")) == "2: B2 S4 S4"
  })
}

test "a batch whose blank lapses is returned, and its sample is then run with no start" {
  with_server(() => {
    t = next_second()
    deliver([expiring_at("blank B1", t + 2s), expiring_at("sample S1", t + 1h)])
    expect summary(ask("next ecoli 3 ben")) == "1: B1 S1 S1"

    wait_until(t + 3s)
    blank = "blank B1 ecoli lapsed {text_of(t + 2s)}"
    expect refusal("start 1 ben") == "lapsed"
    expect ask("lapsed") == ["OK 1", blank]
    expect ask("return 1 ben") == ["OK 2", blank, "sample S1 ecoli expires {text_of(t + 1h)}"]
    expect ask("trace S1") == ["OK 1", "sample S1 ecoli pending deadline {text_of(t + 1h)}"]
    expect ask("clear B1") == ["OK 0"]

    deliver([expiring_at("blank B2", t + 2h)])
    expect summary(ask("next ecoli 3 ben")) == "2: B2 S1 S1"
    sent = Clock.now()
    expect ask("done 2 ben") == ["OK 0"]

    record = ask("trace B2")
    done = time_given(record[2], sent)
    expect record == [
      "OK 5",
      "blank B2 ecoli run deadline {text_of(t + 2h)}",
      "batch 2 ecoli ben started {done} done {done}",
      "1 blank B2 expires {text_of(t + 2h)}",
      "2 sample S1 expires {text_of(t + 1h)}",
      "3 duplicate S1 expires {text_of(t + 1h)}",
    ]
  })
}

test "a batch whose only sample lapses is returned, and its blank is like any other again" {
  with_server(() => {
    t = next_second()
    deliver([expiring_at("blank B1", t + 1h), expiring_at("sample S1", t + 2s)])
    expect summary(ask("next ecoli 24 ana")) == "1: B1 S1 S1"

    wait_until(t + 3s)
    sample = "sample S1 ecoli lapsed {text_of(t + 2s)}"
    blank = "blank B1 ecoli expires {text_of(t + 1h)}"
    expect refusal("start 1 ana") == "lapsed"
    expect ask("batches") == ["OK 1", "batch 1 ecoli ana lapsed {text_of(t + 2s)}"]
    expect ask("lapsed") == ["OK 1", sample]
    expect ask("return 1 ana") == ["OK 2", sample, blank]
    expect ask("pending") == ["OK 1", blank]
    expect refusal("broken S1") == "too_late"
    expect ask("broken B1") == ["OK 0"]
  })
}

test "bottles that break in the queue join the lapsed list, and are cleared from it" {
  with_server(() => {
    t = next_second()
    deliver([
      expiring_at("blank B1", t + 1h),
      expiring_at("blank B2", t + 2h),
      expiring_at("sample S1", t - 1m),
      expiring_at("sample S2", t + 10m),
      expiring_at("sample S3", t + 20m),
    ])
    for label in ["S2", "B1"] { expect ask("broken {label}") == ["OK 0"] }
    expect ask("pending") == [
      "OK 2",
      "sample S3 ecoli expires {text_of(t + 20m)}",
      "blank B2 ecoli expires {text_of(t + 2h)}",
    ]
    expect ask("trace S2") == ["OK 1", "sample S2 ecoli broken deadline {text_of(t + 10m)}"]
    expect ask("lapsed") == [
      "OK 3",
      "sample S1 ecoli lapsed {text_of(t - 1m)}",
      "sample S2 ecoli broken {text_of(t + 10m)}",
      "blank B1 ecoli broken {text_of(t + 1h)}",
    ]

    for label in ["S1", "S2"] { expect refusal("broken {label}") == "too_late" }
    expect refusal("broken Z1") == "unknown_label"
    for label in ["S1", "S2", "B1"] { expect ask("clear {label}") == ["OK 0"] }
    expect ask("trace S2") == ["OK 1", "sample S2 ecoli cleared deadline {text_of(t + 10m)}"]
    expect refusal(delivery([expiring_at("sample S2", t + 8h)])) == "label_in_use"
    expect summary(ask("next ecoli 24 ana")) == "1: B2 S3 S3"
  })
}

// `role` is what the broken sample's position is called.
fn rack_with_a_broken_sample(t: Moment, role: Str) -> List<Text> {
  [
    "1 blank B1 expires {text_of(t + 2h)}",
    "2 sample S1 expires {text_of(t + 20m)}",
    "3 {role} S2 broken {text_of(t + 30m)}",
    "4 sample S3 expires {text_of(t + 40m)}",
    "5 duplicate S3 expires {text_of(t + 40m)}",
  ]
}

fn break_a_sample_in_the_rack(t: Moment) {
  deliver([
    expiring_at("blank B1", t + 2h),
    expiring_at("sample S1", t + 20m),
    expiring_at("sample S2", t + 30m),
    expiring_at("sample S3", t + 40m),
  ])
  expect summary(ask("next ecoli 24 ana")) == "1: B1 S1 S2 S3 S3"
  expect ask("broken S2") == ["OK 0"]
  expect ask("lapsed") == ["OK 1", "sample S2 ecoli broken {text_of(t + 30m)}"]
  expect refusal("clear S2") == "in_batch"
  expect refusal("done 1 ana") == "not_started"
  expect ask("show 1")
    == [Text("OK 6"), "batch 1 ecoli ana expires {text_of(t + 20m)}"]
      + rack_with_a_broken_sample(t, "sample")
}

test "a sample that breaks in the rack is skipped, and its batch's record says so" {
  with_server(() => {
    t = next_second()
    break_a_sample_in_the_rack(t)
    kill()
    start([])

    start_sent = Clock.now()
    started = time_given(ask("start 1 ana")[1], start_sent)
    expect refusal("broken S1") == "too_late"
    expect ask("clear S2") == ["OK 0"]
    done_sent = Clock.now()
    expect ask("done 1 ana") == ["OK 0"]

    record = ask("trace S1")
    expect record[..3] == [
      "OK 7",
      "sample S1 ecoli run deadline {text_of(t + 20m)}",
      "batch 1 ecoli ana started {started} done {time_given(record[2], done_sent)}",
    ]
    expect record[3..] == rack_with_a_broken_sample(t, "skip")

    send_sigterm()
    start([])
    expect ask("trace S1") == record
  })
}

test "a broken sample still reads broken when it's returned after its expiry" {
  with_server(() => {
    t = next_second()
    deliver([
      expiring_at("blank B1", t + 2h),
      expiring_at("sample S1", t + 3s),
      expiring_at("sample S2", t + 1h),
    ])
    expect summary(ask("next ecoli 24 ben")) == "1: B1 S1 S2 S2"
    expect ask("broken S1") == ["OK 0"]

    wait_until(t + 4s)
    sample = "sample S1 ecoli broken {text_of(t + 3s)}"
    expect ask("lapsed") == ["OK 1", sample]
    expect ask("batches") == ["OK 1", "batch 1 ecoli ben lapsed {text_of(t + 3s)}"]
    expect ask("return 1 ben") == [
      "OK 3",
      sample,
      "sample S2 ecoli expires {text_of(t + 1h)}",
      "blank B1 ecoli expires {text_of(t + 2h)}",
    ]
    expect summary(ask("next ecoli 24 ben")) == "2: B1 S2 S2"
  })
}

test "done doesn't advise a start that would be refused" {
  with_server(() => {
    t = next_second()
    deliver([
      expiring_at("sample S1", t + 10m),
      expiring_at("sample S2", t + 20m),
      expiring_at("blank B1", t + 3s),
      expiring_at("blank B2", t + 1h),
    ])
    expect summary(ask("next ecoli 24 ana")) == "1: B1 S1 S2 S2"

    wait_until(t + 4s)
    for verb in ["done", "start"] {
      expect ask("{verb} 1 ana")
        == ["ERR lapsed the blank or every sample of batch 1 has lapsed, so return it"]
    }

    expect refusal("done 1 ben") == "not_yours"
    expect ask("return 1 ana")[0] == "OK 3"
    expect summary(ask("next ecoli 24 ana")) == "2: B2 S1 S2 S2"
    expect ask("broken S1") == ["OK 0"]
    expect refusal("done 2 ana") == "not_started"
    expect ask("broken S2") == ["OK 0"]
    for verb in ["done", "start"] {
      expect ask("{verb} 2 ana")
        == ["ERR lapsed the blank or the duplicated sample of batch 2 is broken, so return it"]
    }
  })
}
