// What an analyst can do with a batch that's been dispatched.
import tasks
import server/scenarios { close, move_clock, power_loss, send_sigterm, start }
import ./scene { deliver, delivery, hear, next_batch, send, summary, with_server }

with scenarios

// Starts the server with batch 1 out with ana.
fn with_batch(scenario: fn()) {
  with_server(() => {
    deliver(["sample E1 ecoli 07:00", "blank B1 ecoli 08:00"])
    expect next_batch("ana") == "1: B1 E1 E1"
    scenario()
  })
}

const not_open = "ERR not_open batch 1 isn't out with an analyst"

test "a returned batch's bottles go to the next analyst, still ahead of later ones" {
  with_batch(() => {
    deliver(["sample E2 ecoli 08:00"])
    expect next_batch("ben") == ""
    expect send("ana", "return 1 ana") == [
      "OK 2",
      "sample E1 ecoli expires 2027-03-01T15:00:00Z",
      "blank B1 ecoli expires 2027-03-01T16:00:00Z",
    ]
    expect summary(hear("ben")) == "2: B1 E1 E1"

    // Sending that again mustn't free the bottles that ben now has.
    expect send("ana", "return 1 ana") == [not_open]
    expect send("desk", "pending") == ["OK 1", "sample E2 ecoli expires 2027-03-01T16:00:00Z"]
  })
}

test "a batch that was run can't be returned, and its labels can't be entered again" {
  with_batch(() => {
    expect send("ana", "done 1 ana") == ["OK 0"]
    send_sigterm()
    start([])
    for request in ["return 1 ana", "done 1 ana", "show 1"] {
      expect send("later", request) == [not_open]
    }

    expect send("later", "batches") == ["OK 0"]
    expect send("later", delivery(["sample E1 ecoli 07:00"]))
      == ["ERR label_in_use another bottle has the label E1"]
  })
}

test "only the analyst who has a batch can start or close it" {
  with_batch(() => {
    expect send("ben", "{each("start", "done", "return")} 1 ben")
      == ["ERR not_yours batch 1 is out with another analyst"]
    expect summary(send("ben", "show 1")) == "1: B1 E1 E1"
  })
}

test "a batch stays out when its analyst disconnects, and shows what has lapsed since" {
  with_batch(() => {
    close("ana")
    expect next_batch("ben") == ""
    expect send("desk", "batches") == ["OK 1", "batch 1 ecoli ana expires 2027-03-01T15:00:00Z"]

    move_clock(6h)
    expect send("ana", "show 1") == [
      "OK 4",
      "batch 1 ecoli ana lapsed 2027-03-01T15:00:00Z",
      "1 blank B1 expires 2027-03-01T16:00:00Z",
      "2 sample E1 lapsed 2027-03-01T15:00:00Z",
      "3 duplicate E1 lapsed 2027-03-01T15:00:00Z",
    ]
  })
}

test "when a batch is finished and returned at once, only one of them counts" {
  with_batch(() => {
    replies =
      simulate(only: [], () => tasks.map(["done", "return"], verb => send(verb, "{verb} 1 ana")[0]))
    pending = send("desk", "pending")[0]
    expect (replies == ["OK 0", not_open] and pending == "OK 0")
      or (replies == [not_open, "OK 2"] and pending == "OK 2")
  })
}

const started = "ERR started batch 1 has already started"

test "a sample that lapsed on the bench is skipped, and stays set aside if the clock is put back" {
  with_server(() => {
    deliver(["sample E1 ecoli 02:00", "sample E2 ecoli 07:00", "blank B1 ecoli 08:00"])
    expect next_batch("ana", rack: 8) == "1: B1 E1 E2 E2"
    deliver(["sample E3 ecoli 08:00"])
    move_clock(2h)
    reply = send("ana", "start 1 ana")
    expect reply[1].starts_with("batch 1 ecoli ana started 2027-03-01T11:00:0")
    expect reply[2..] == [
      "1 blank B1 expires 2027-03-01T16:00:00Z",
      "2 skip E1 lapsed 2027-03-01T10:00:00Z",
      "3 sample E2 expires 2027-03-01T15:00:00Z",
      "4 duplicate E2 expires 2027-03-01T15:00:00Z",
    ]

    move_clock(-2h)
    if each(true, false) { power_loss() }
    start([])
    expect send("later", "show 1") == reply
    expect send("later", "done 1 ana") == ["OK 0"]
    expect send("later", "lapsed") == ["OK 1", "sample E1 ecoli lapsed 2027-03-01T10:00:00Z"]
  })
}

test "a started batch's bottles never lapse, and it can't be started again or returned" {
  with_batch(() => {
    reply = send("ana", "start 1 ana")
    move_clock(24h * 365)
    expect send("ana", "{each("start", "return")} 1 ana") == [started]
    expect send("ana", "show 1") == reply
    expect send("desk", "batches") == ["OK 1", reply[1]]
    expect send("desk", "lapsed") == ["OK 0"]
    expect send("desk", "clear E1") == ["ERR not_lapsed E1 isn't on the re-collection report"]
    expect send("ana", "done 1 ana") == ["OK 0"]
  })
}

test "when a batch is started twice and returned at once, only one of them counts" {
  with_batch(() => {
    verbs = ["start", "start", "return"]
    replies =
      simulate(only: [], () => tasks.map_index(3, i => send("bench-{i}", "{verbs[i]} 1 ana")[0]))
    pending = send("desk", "pending")[0]
    expect (replies.sorted() == [started, started, "OK 4"] and pending == "OK 0")
      or (replies == [not_open, not_open, "OK 2"] and pending == "OK 2")
  })
}

test "a batch whose blank or duplicated sample breaks has to be returned, and the rest go again" {
  with_server(() => {
    deliver(["sample E1 ecoli 06:00", "sample E2 ecoli 07:00", "blank B1 ecoli 07:00"])
    expect next_batch("ana", rack: 8) == "1: B1 E1 E2 E2"
    deliver(["blank B2 ecoli 08:00"])
    label = each("B1", "E2")
    expect send("desk", "broken {label}") == ["OK 0"]
    for verb in ["start", "done"] {
      expect send("ana", "{verb} 1 ana")
        == ["ERR lapsed the blank or the duplicated sample of batch 1 is broken, so return it"]
    }

    expect send("ana", "return 1 ana")[0] == "OK 3"
    expect next_batch("ana", rack: 8)
      == if label == "B1" { "2: B2 E1 E2 E2" } else { "2: B1 E1 E1" }
  })
}

test "a bottle that broke in a batch stays on the list, whatever the clock does" {
  with_batch(() => {
    expect send("desk", "broken E1") == ["OK 0"]
    move_clock(each(-24h, 24h * 365))
    expect send("desk", "lapsed").has("sample E1 ecoli broken 2027-03-01T15:00:00Z")
    expect send("ana", "return 1 ana")[1] == "sample E1 ecoli broken 2027-03-01T15:00:00Z"
    expect send("desk", "trace E1")
      == ["OK 1", "sample E1 ecoli broken deadline 2027-03-01T15:00:00Z"]
  })
}
