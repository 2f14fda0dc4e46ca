import tasks
import server/scenarios {
  checkpoint, close, power_loss, send_sigterm, set_disk_fault, start, wait, write_bytes,
}
import ./scene { deliver, delivery, hear, next_batch, send, summary, with_server }

with scenarios

test "a batch lists the rack's positions, and leaves the rest pending" {
  with_server(() => {
    deliver(["sample E1 ecoli 08:00", "sample E2 ecoli 06:00", "sample N1 nitrate 01:00"])
    deliver(["sample E3 ecoli 07:00", "blank B1 ecoli 08:30"])
    expect send("ana", "next ecoli 4 ana") == [
      "OK 5",
      "batch 1 ecoli ana expires 2027-03-01T14:00:00Z",
      "1 blank B1 expires 2027-03-01T16:30:00Z",
      "2 sample E2 expires 2027-03-01T14:00:00Z",
      "3 sample E3 expires 2027-03-01T15:00:00Z",
      "4 duplicate E3 expires 2027-03-01T15:00:00Z",
    ]
    expect send("desk", "pending") == [
      "OK 2",
      "sample E1 ecoli expires 2027-03-01T16:00:00Z",
      "sample N1 nitrate expires 2027-03-03T01:00:00Z",
    ]
  })
}

test "an analyst can't wait for a batch that could never be formed" {
  with_server(() => {
    expect next_batch("ana", test: "mercury")
      == "ERR unknown_test the lab has no test named mercury"
    expect next_batch("ana", rack: 2) == "ERR bad_request that isn't a request"
  })
}

test "an analyst waits, however long it takes, until there's a sample and a blank" {
  with_server(() => {
    deliver(["sample E1 ecoli 08:00", "blank B1 nitrate 08:00"])
    expect next_batch("ana") == ""
    wait(1h, jumps: 10)
    expect hear("ana") == []

    deliver(["blank B2 ecoli 08:00"])
    expect summary(hear("ana")) == "1: B2 E1 E1"
  })
}

test "analysts are served in the order that they arrived" {
  with_server(() => {
    for analyst in ["ana", "ben", "cat"] { expect next_batch(analyst) == "" }
    simulate(only: [], () => {
      deliver([
        "sample E2 ecoli 07:00",
        "sample E1 ecoli 06:00",
        "sample E3 ecoli 08:00",
        "blank B1 ecoli 08:00",
        "blank B2 ecoli 08:00",
      ])
      expect next_batch("dev") == ""
    })

    expect summary(hear("ana")) == "1: B1 E1 E1"
    expect summary(hear("ben")) == "2: B2 E2 E2"
    expect hear("cat") == []

    deliver(["blank B3 ecoli 08:00"])
    expect summary(hear("cat")) == "3: B3 E3 E3"
    expect hear("dev") == []
  })
}

test "an analyst who has left, or who waits for another test, holds nobody up" {
  with_server(() => {
    expect next_batch("ana", test: "nitrate") == ""
    for analyst in ["ben", "cat"] { expect next_batch(analyst) == "" }
    close("ben")
    deliver(["sample E1 ecoli 08:00", "blank B1 ecoli 08:00"])
    expect summary(hear("cat")) == "1: B1 E1 E1"
  })
}

test "analysts who ask at once never share a bottle" {
  with_server(() => {
    deliver(["sample E1 ecoli 07:00", "sample E2 ecoli 08:00"])
    deliver(["blank B1 ecoli 07:00", "blank B2 ecoli 08:00", "blank B3 ecoli 08:00"])
    replies = simulate(only: [], () => tasks.map_index(3, i => next_batch("analyst-{i}")))
    expect replies.sorted() == ["", "1: B1 E1 E1", "2: B2 E2 E2"]
  })
}

test "a batch isn't held back behind a later request that has to wait" {
  with_server(() => {
    deliver(["sample E1 ecoli 08:00", "blank B1 ecoli 08:00"])
    expect summary(send("ana", "next ecoli 3 ana\nreceive 1")) == "1: B1 E1 E1"
  })
}

test "a batch isn't held back while a later request is being saved" {
  with_server(() => {
    deliver(["sample E1 ecoli 08:00", "blank B1 ecoli 08:00"])
    set_disk_fault(:slow(2s))
    requests = "next ecoli 3 ana\n{delivery(["sample E2 ecoli 08:00"])}"
    expect summary(send("ana", requests, timeout: 3s)) == "1: B1 E1 E1"
  })
}

test "a waiting analyst is served as soon as a delivery is saved" {
  with_server(() => {
    expect next_batch("ana") == ""
    wait(each(0ms, 300ms, 600ms))  // A missed wake is made up for within a second.
    deliver(["sample E1 ecoli 08:00", "blank B1 ecoli 08:00"])
    expect write_bytes("ana", "", 50ms).bytes().starts_with("OK 4\nbatch 1 ")
  })
}

test "a batch isn't dispatched again after a power failure" {
  with_server(() => {
    deliver(["sample E1 ecoli 07:00", "sample E2 ecoli 08:00"])
    deliver(["blank B1 ecoli 07:00", "blank B2 ecoli 08:00"])
    expect next_batch("ana") == "1: B1 E1 E1"
    power_loss()
    start([])
    expect next_batch("ben") == "2: B2 E2 E2"
  })
}

test "a batch that can't be saved isn't sent" {
  with_server(() => {
    deliver(["sample E1 ecoli 08:00", "blank B1 ecoli 08:00"])
    set_disk_fault(:full)
    expect next_batch("ana") == "ERR unavailable nothing was changed, so try again later"
    set_disk_fault(:ok)
    wait(5s)
    expect next_batch("ana") == "1: B1 E1 E1"
  })
}

test "a shutdown tells a waiting analyst, and doesn't wait for a batch" {
  with_server(() => {
    expect send("desk", delivery(["sample E1 ecoli 08:00"]))[0] == "OK 1"  // This stays open.
    expect next_batch("ana") == ""
    since = checkpoint()
    send_sigterm()
    expect since.exit_codes() == [0]
    expect checkpoint().at - since.at < 3_000
    expect hear("ana") == ["ERR unavailable nothing was changed, so try again later"]
    expect hear("desk") == []
  })
}
