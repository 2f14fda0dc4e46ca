// Restarts the server with other holding times than its bottles were received under.
import server/scenarios { kill, move_clock, send_sigterm }
import ./scene {
  ask, deliver, expiring_at, next_second, refusal, refused_start, start_with, state_of, summary,
  text_of, with_server,
}

with scenarios

// Returns when it began. All three bottles are received under 48 hours.
fn receive_three_bottles() -> Moment {
  start_with("ecoli=48h nitrate=48h")
  t = next_second()
  deliver([
    "sample S1 ecoli {text_of(t - 20h)}",
    "blank B1 ecoli {text_of(t - 1h)}",
    "sample N1 nitrate {text_of(t)}",
  ])
  t
}

test "the server won't start with a shorter time, or without a test, while bottles wait" {
  with_server(() => {
    t = receive_three_bottles()
    send_sigterm()
    expect refused_start("ecoli=8h nitrate=48h").contains("ecoli=48h")
    expect refused_start("ecoli=48h").contains("nitrate=48h")

    for tests in ["ecoli=72h nitrate=48h", "ecoli=48h nitrate=48h"] {
      start_with(tests)
      expect ask("pending") == [
        "OK 3",
        "sample S1 ecoli expires {text_of(t + 28h)}",
        "blank B1 ecoli expires {text_of(t + 47h)}",
        "sample N1 nitrate expires {text_of(t + 48h)}",
      ]
    }
  })
}

test "a bottle that's out needs its holding time, and one that has started or broken doesn't" {
  with_server(() => {
    t = receive_three_bottles()
    expect summary(ask("next ecoli 24 ana")) == "1: B1 S1 S1"
    expect ask("broken N1") == ["OK 0"]
    kill()
    expect refused_start("ecoli=8h").contains("ecoli=48h")

    start_with("ecoli=48h")
    expect ask("start 1 ana")[0] == "OK 4"
    kill()
    start_with("ecoli=8h")
    expect ask("trace S1")[1] == "sample S1 ecoli started deadline {text_of(t + 28h)}"
    expect ask("lapsed") == ["OK 1", "sample N1 nitrate broken {text_of(t + 48h)}"]
  })
}

test "the message names the longest holding time, as an option that then works" {
  with_server(() => {
    for index, time in ["1h", "90m", "100m"] {
      start_with("ecoli={time}")
      deliver(["sample S{index} ecoli {text_of(Clock.now())}"])
    }

    send_sigterm()
    expect refused_start("ecoli=30m").contains("it needs ecoli=6000s or longer while S2 is")
    start_with("ecoli=6000s")
    expect ask("pending")[0] == "OK 3"
  })
}

test "a misfit that's back because the clock was put back is named, and can be reported broken" {
  with_server(() => {
    deliver([expiring_at("sample S1", Clock.now() + 1h), expiring_at("blank B1", Clock.now() + 1h)])
    expect summary(ask("next ecoli 3 ana")) == "1: B1 S1 S1"
    move_clock(2h)
    start_with("ecoli=4h")
    move_clock(-2h)
    expect refusal("start 1 ana") == "unavailable"
    expect ask("return 1 ana")[0] == "OK 2"
    expect ask("broken S1") == ["OK 0"]

    now = text_of(Clock.now())
    deliver(["sample S2 ecoli {now}", "blank B2 ecoli {now}"])
    expect ask("next ecoli 3 ana")
      == ["ERR unavailable the clock was put back, and B1 doesn't fit this server's holding times"]

    expect ask("broken B1") == ["OK 0"]
    expect summary(ask("next ecoli 24 ana")) == "2: B2 S2 S2"
  })
}

type Test = ecoli | nitrate
type Hours = Int where 1 <= it <= 3
type Age = Int where 0 <= it <= 2

type Step =
  | deliver(Test, Age)
  | take_batch(Test)
  | begin
  | finish
  | give_back
  | drop
  | pass_hour
  | put_clock_back
  | restart(ecoli: Hours, nitrate: Hours?, is_clean: Bool)

type Steps = List<Step> where it.size <= 16

data Row { label: Text, test: Test, collected: Moment, received_under: Hours }

// `hours` has the running server's holding times, and `batch` is the last one that it sent.
type Trial { hours: Map<Test, Hours>, rows: List<Row> = [], batch: Text = "1" }

fn words_for(hours: Map<Test, Hours>) -> Text {
  hours.map((test, count) => "{test.name}={count}h").join(" ")
}

fn Trial.states(self) -> List<Text> { @rows.map(row => state_of(row.label)) }

// The half hour keeps the seconds that requests take from deciding whether a bottle has lapsed.
fn Trial.deliver(edit self, test: Test, age: Age) {
  received_under = @hours.get(test) else return
  for kind in ["sample", "blank"] {
    row = Row {
      label: "L{@rows.size}",
      test,
      collected: Clock.now() - 1h * age - 30m,
      received_under,
    }

    deliver(["{kind} {row.label} {test.name} {text_of(row.collected)}"])
    @rows.push(row)
  }
}

fn Trial.restart(edit self, hours: Map<Test, Hours>, is_clean: Bool) {
  states = @states()
  var misfits = List<Row>()
  for at, row in @rows {
    is_served = hours.get(row.test) is some(count) and count >= row.received_under
    if states[at] is "pending" | "out" and not is_served { misfits.push(row) }
  }

  if is_clean { send_sigterm() } else { kill() }
  if misfits.is_empty() {
    @hours = hours
  } else {
    message = refused_start(words_for(hours))
    expect misfits.any(row => message.contains("{row.test.name}={row.received_under}h"))
    for row in misfits {
      @hours[row.test] = max(row.received_under, @hours.get(row.test) else 1)
    }
  }

  start_with(words_for(@hours))
  expect @states() == states
}

fn Trial.run(edit self, step: Step) {
  match step {
    :deliver(test, age) => @deliver(test, age)
    :take_batch(test) => if ask("next {test.name} 4 ana").get(1) is some(line) {
      @batch = line.words().list()[1]
    }
    :begin => _ = ask("start {@batch} ana")
    :finish => _ = ask("done {@batch} ana")
    :give_back => _ = ask("return {@batch} ana")
    :drop => _ = ask("broken L0")
    :pass_hour => move_clock(1h)
    :put_clock_back => move_clock(-1h)
    :restart(ecoli, nitrate, is_clean) => {
      var hours = Map.of_pairs([(Test.ecoli, ecoli)])
      if nitrate is some(count) { hours[:nitrate] = count }
      @restart(hours, is_clean)
    }
  }
}

fn check_that_nothing_runs_too_old(steps: [Step]) {
  with_server(() => {
    var trial = Trial { hours: Map.of_pairs([(Test.ecoli, 3), (Test.nitrate, 3)]) }
    start_with(words_for(trial.hours))
    for step in steps {
      before = trial.states()
      trial.run(step)
      if step is not :take_batch(_) | :begin | :finish { continue }
      for at, state in trial.states() {
        if (before[at], state) is ("pending", "out") | ("out", "started" | "run") {
          row = trial.rows[at]
          expect trial.hours.get(row.test) is some(count)
            and Clock.now() < row.collected + 1h * count
        }
      }
    }
  })
}

test "no bottle is dispatched or started once it's as old as the running server allows" (
  steps: Steps,
) {
  set_time_limit(120s)
  check_that_nothing_runs_too_old([Step.deliver(:ecoli, 1), Step.deliver(:nitrate, 2)] + steps)
}

// Random steps seldom bring a bottle back. This one had lapsed, so it didn't stop the server.
test "nor is one that's back in its batch because the clock was put back" {
  check_that_nothing_runs_too_old([
    :deliver(:nitrate, 2),
    :take_batch(:nitrate),
    :pass_hour,
    each(Step.restart(3, 1, true), Step.restart(3, none, false)),
    :put_clock_back,
    each(Step.begin, Step.finish, Step.give_back),
    :take_batch(:nitrate),
  ])
}
