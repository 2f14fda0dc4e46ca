// Restarts the server with other holding times than its bottles were received under.
import server/scenarios { kill, send_sigterm }
import ./scene { ask, next_second, refused_start, start_with, summary, text_of, with_server }

with scenarios

// Returns when it began. All three bottles are received under 48 hours.
fn receive_three_bottles() -> Moment {
  start_with("ecoli=48h nitrate=48h")
  t = next_second()
  lines = [
    "sample S1 ecoli {text_of(t - 20h)}",
    "blank B1 ecoli {text_of(t - 1h)}",
    "sample N1 nitrate {text_of(t)}",
  ]
  expect ask("receive 3\n{lines.join("\n")}")[0] == "OK 3"
  t
}

test "the server won't start with a shorter time, or without a test, while bottles wait" {
  with_server(() => {
    t = receive_three_bottles()
    send_sigterm()
    expect refused_start("ecoli=8h nitrate=48h").contains("ecoli=48h")
    expect refused_start("ecoli=48h").contains("nitrate=48h")

    for tests in ["ecoli=72h nitrate=48h", "ecoli=48h nitrate=48h"] {
      start_with(tests)
      expect ask("pending") == [
        "OK 3",
        "sample S1 ecoli expires {text_of(t + 28h)}",
        "blank B1 ecoli expires {text_of(t + 47h)}",
        "sample N1 nitrate expires {text_of(t + 48h)}",
      ]
    }
  })
}

test "a bottle that's out needs its holding time, and one that has started or broken doesn't" {
  with_server(() => {
    t = receive_three_bottles()
    expect summary(ask("next ecoli 24 ana")) == "1: B1 S1 S1"
    expect ask("broken N1") == ["OK 0"]
    kill()
    expect refused_start("ecoli=8h").contains("ecoli=48h")

    start_with("ecoli=48h")
    expect ask("start 1 ana")[0] == "OK 4"
    kill()
    start_with("ecoli=8h")
    expect ask("trace S1")[1] == "sample S1 ecoli started deadline {text_of(t + 28h)}"
    expect ask("lapsed") == ["OK 1", "sample N1 nitrate broken {text_of(t + 48h)}"]
  })
}
