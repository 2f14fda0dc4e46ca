// Receiving deliveries, and the server's start and stop.
import tasks
import server/scenarios {
  checkpoint, close, kill, power_loss, run_command, send_sigterm, set_disk_fault, start, wait,
  write_bytes,
}
import ./scene { ask, deliver, delivery, next_batch, refused_start, send, start_with, with_server }

with scenarios

test "a holding time is counted from collection, and the soonest to expire is listed first" {
  with_server(() => {
    expect send("desk", delivery(["sample N1 nitrate 2027-02-28T23:30:00-08:00"]))
      == ["OK 1", "sample N1 nitrate expires 2027-03-03T07:30:00Z"]
    deliver(["blank B1 ecoli 08:00", "sample E1 ecoli 06:15"])
    expect send("other", "pending") == [
      "OK 3",
      "sample E1 ecoli expires 2027-03-01T14:15:00Z",
      "blank B1 ecoli expires 2027-03-01T16:00:00Z",
      "sample N1 nitrate expires 2027-03-03T07:30:00Z",
    ]
  })
}

test "a sample that arrives too late is marked as lapsed, and isn't pending" {
  with_server(() => {
    expect send("desk", delivery(["sample E1 ecoli 01:00"]))
      == ["OK 1", "sample E1 ecoli lapsed 2027-03-01T09:00:00Z"]
    expect send("desk", "pending") == ["OK 0"]
  })
}

test "a collection time at either end of the calendar is handled" {
  with_server(() => {
    expect send("desk", delivery(["sample E1 ecoli 0000-01-01T00:00:00Z"]))
      == ["OK 1", "sample E1 ecoli lapsed 0000-01-01T08:00:00Z"]
    expect send("desk", delivery(["sample E2 ecoli 9999-12-31T23:59:59Z"]))
      == ["ERR future E2 has a collection time in the future"]
  })
}

test "times are kept to the microsecond, in any zone, and through a restart" {
  with_server(() => {
    listed: List<Text> = [
      "OK 3",
      "sample B ecoli lapsed 2020-01-01T08:00:00.000001Z",
      "sample A ecoli lapsed 2020-01-01T08:00:00.000002Z",
      "sample C ecoli lapsed 2020-01-01T08:00:00.5Z",
    ]
    request = delivery([
      "sample A ecoli 2020-01-01T00:00:00.000002Z",
      "sample B ecoli 2020-01-01T05:30:00.000001+05:30",
      "sample C ecoli 2020-01-01T00:00:00.500Z",
    ])
    expect ask(request) == listed
    kill()
    start([])
    expect ask("lapsed") == listed
  })
}

test "one bad bottle refuses its whole delivery" {
  with_server(() => {
    deliver(["sample E1 ecoli 08:00"])
    cases: [(Str, Str)] = [
      ("sample E3 mercury 08:00", "ERR unknown_test the lab has no test named mercury"),
      ("sample E3 ecoli 09:01", "ERR future E3 has a collection time in the future"),
      ("blank E1 nitrate 08:00", "ERR label_in_use another bottle has the label E1"),
      ("sample E2 ecoli 07:00", "ERR label_in_use another bottle has the label E2"),
    ]
    for (bottle, reply) in cases {
      expect send("desk", delivery(["sample E2 ecoli 08:00", bottle])) == [reply]
    }

    expect send("desk", "pending") == ["OK 1", "sample E1 ecoli expires 2027-03-01T16:00:00Z"]
  })
}

test "a line that can't be read closes the connection, and the lines after it aren't run" {
  with_server(() => {
    cases: [(Str, Str)] = [
      ("hello", "that isn't a request"),
      ("receive 0", "that isn't a request"),
      ("receive 1001", "that isn't a request"),
      ("x".repeat(257), "that line is too long"),
      (
        "receive 1\nsample E1 ecoli 2027-03-01T08:00:00",
        "bottle 1 should be: sample|blank LABEL TEST COLLECTED",
      ),
    ]
    for index, (request, reason) in cases {
      text = "{request}\n{delivery(["sample E2 ecoli 08:00"])}\n"
      reply = write_bytes("stranger-{index}", text, 1s)
      expect reply.bytes() == "ERR bad_request {reason}\n"
      expect reply.is_closed()
    }

    expect send("desk", "pending") == ["OK 0"]
  })
}

test "a line may have extra spaces and tabs and end with CR LF, but it can't be empty" {
  with_server(() => {
    expect send("desk", " receive\t1 \r\n\tsample  S1 \t ecoli\t2020-01-01T00:00:00Z\t\r")
      == ["OK 1", "sample S1 ecoli lapsed 2020-01-01T08:00:00Z"]
    expect send("desk", "\t trace  S1\t \r")
      == ["OK 1", "sample S1 ecoli lapsed deadline 2020-01-01T08:00:00Z"]

    reply = write_bytes("desk", "\r\n", 1s)
    expect reply.bytes() == "ERR bad_request that isn't a request\n"
    expect reply.is_closed()
  })
}

test "a request that's cut off isn't run" {
  with_server(() => {
    deliver(["sample E1 ecoli 00:00", "sample E12 ecoli 00:00"])
    cooler = delivery(["sample E2 ecoli 08:00", "blank B1 ecoli 08:00"])
    text = each("clear E1", "{cooler.cut_last('\n').0}\n", cooler)
    expect write_bytes("flaky", text, 1s).bytes() == ""
    close("flaky")
    wait(1s)
    expect send("desk", "lapsed")[0] == "OK 2"
    expect send("desk", "pending") == ["OK 0"]
  })
}

test "a silent connection is closed after a minute" {
  with_server(() => {
    expect send("desk", "pending") == ["OK 0"]
    expect not write_bytes("desk", "", 58s).is_closed()
    expect write_bytes("desk", "", 4s).is_closed()
  })
}

test "a delivery that takes over 30 s to arrive is cut off, and enters nothing" {
  with_server(() => {
    expect not write_bytes("typist", "receive 3\n", 14s).is_closed()
    expect not write_bytes("typist", "blank B1 ecoli 2027-03-01T08:00:00Z\n", 14s).is_closed()
    reply = write_bytes("typist", "blank B2 ecoli 2027-03-01T08:00:00Z\n", 4s)
    expect reply.is_closed() and reply.bytes() == ""
    expect send("desk", "pending") == ["OK 0"]
  })
}

test "labels and names are case-sensitive" {
  with_server(() => {
    deliver(["sample E1 ecoli 08:00", "sample e1 ecoli 08:00", "blank B1 ecoli 08:00"])
    expect next_batch("ana", test: "Ecoli") == "ERR unknown_test the lab has no test named Ecoli"
    expect next_batch("ana", rack: 4) == "1: B1 E1 e1 e1"
    expect send("ana", "done 1 Ana") == ["ERR not_yours batch 1 is out with another analyst"]
  })
}

test "a new holding time doesn't change the bottles on hand" {
  with_server(() => {
    deliver(["sample E1 ecoli 08:00"])
    power_loss()  // The delivery is then run again from the log.
    start_with("ecoli=30h")
    deliver(["sample E2 ecoli 08:00"])
    expect send("desk", "pending") == [
      "OK 2",
      "sample E1 ecoli expires 2027-03-01T16:00:00Z",
      "sample E2 ecoli expires 2027-03-02T14:00:00Z",
    ]
  })
}

test "when two desks enter the same label at once, only one succeeds" {
  with_server(() => {
    request = delivery(["sample E1 ecoli 08:00"])
    replies = simulate(only: [], () => tasks.map_index(2, i => send("desk-{i}", request)[0]))
    expect replies.sorted() == ["ERR label_in_use another bottle has the label E1", "OK 1"]
  })
}

test "a delivery survives a power failure and a clean restart" {
  with_server(() => {
    deliver(["sample E1 ecoli 08:00"])
    pending = send("desk", "pending")
    power_loss()
    start([])
    expect send("after-crash", "pending") == pending

    since = checkpoint()
    send_sigterm()
    expect since.exit_codes() == [0]
    start([])
    expect send("after-restart", "pending") == pending
  })
}

test "the server doesn't start without one sound holding time for each test" {
  scenarios.run(main, autostart: false, () => {
    tests = each("", "--test ecoli", "--test ecoli=0s", "--test ecoli=8h --test ecoli=9h")
    expect run_command("--listen 127.0.0.1:8090 --data data {tests}").exit_code == 2
  })
}

test "a holding time can be ten years, and no longer" {
  with_server(() => {
    start_with("metals=87600h")
    expect ask(delivery(["sample M1 metals 2000-01-01T00:00:00Z"]))
      == ["OK 1", "sample M1 metals lapsed 2009-12-29T00:00:00Z"]
    send_sigterm()
    expect refused_start("metals=87601h").contains("ten years at most")
  })
}
