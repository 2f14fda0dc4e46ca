// What happens to bottles that lapse.
import server/scenarios { checkpoint, move_clock, power_loss, set_disk_fault, start, wait }
import ./scene { ask, deliver, delivery, hear, next_batch, send, summary, with_server }

with scenarios

const e1_listed: [Text] = ["OK 1", "sample E1 ecoli lapsed 2027-03-01T09:01:00Z"]

test "a sample that lapses while an analyst waits is listed, and isn't dispatched" {
  with_server(() => {
    deliver(["sample E1 ecoli 01:01", "sample E2 ecoli 08:00"])
    expect next_batch("ana", rack: 8) == ""
    expect ask("lapsed") == ["OK 0"]

    since = checkpoint()
    wait(1m)
    expect since.was_logged("set aside")
    expect send("field", "lapsed") == e1_listed
    deliver(["blank B1 ecoli 08:00"])
    expect summary(hear("ana")) == "1: B1 E2 E2"
  })
}

test "a bottle that lapsed in an unstarted batch is listed, and is cleared after a return" {
  with_server(() => {
    deliver(["sample E1 ecoli 01:01", "blank B1 ecoli 08:00"])
    expect next_batch("ana") == "1: B1 E1 E1"
    move_clock(1h)
    expect send("desk", "lapsed") == e1_listed
    expect send("desk", "clear E1")
      == ["ERR in_batch E1 is in batch 1, which has to be started or returned first"]
    expect send("desk", "clear B1") == ["ERR not_lapsed B1 isn't on the re-collection report"]

    expect send("ana", "return 1 ana")[0] == "OK 2"
    expect send("desk", "lapsed") == e1_listed
    expect next_batch("ana") == ""
    expect send("desk", "clear E1") == ["OK 0"]
  })
}

test "a bottle that lapsed while the server was down is listed" {
  with_server(() => {
    deliver(["sample E1 ecoli 01:01", "blank B1 ecoli 08:00"])
    power_loss()
    move_clock(1h)
    start([])
    expect next_batch("ana") == ""
    expect send("field", "lapsed") == e1_listed
  })
}

test "putting the clock back doesn't revive a bottle that was set aside" {
  with_server(() => {
    deliver(["sample E1 ecoli 01:01", "blank B1 ecoli 08:00"])
    move_clock(1h)
    wait(2s)
    move_clock(-1h)
    expect next_batch("ana") == ""
    expect send("desk", "lapsed") == e1_listed
  })
}

test "the lapsed list is complete even if the disk is full" {
  with_server(() => {
    deliver(["sample E1 ecoli 01:01"])
    set_disk_fault(:full)
    since = checkpoint()
    wait(70s)
    expect send("field", "lapsed") == e1_listed
    expect since.log_lines().size < 20  // It retries each second, and doesn't spin.
  })
}

test "only a lapsed bottle can be cleared from the list, and its label stays used" {
  with_server(() => {
    deliver(["sample E1 ecoli 00:00", "sample E2 ecoli 08:00"])
    expect send("desk", "clear E1") == ["OK 0"]
    expect send("desk", "lapsed") == ["OK 0"]
    for label in ["E1", "E2", "E3"] {
      expect send("desk", "clear {label}")
        == ["ERR not_lapsed {label} isn't on the re-collection report"]
    }

    expect send("desk", delivery(["sample E1 ecoli 08:00"]))
      == ["ERR label_in_use another bottle has the label E1"]
  })
}
