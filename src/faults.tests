// Checks the rules from the analysts' side, while the disk, the process and the clock misbehave.
import tasks
import time
import server/scenarios { close, power_loss, set_disk_fault, start, wait }
import ./scene {
  deliver, delivery, send, send_patiently, state_in, summary, time_heard, with_server,
}

// A position in a batch that reached an analyst.
data Handover { label: Text, expires: Moment, at: Moment }

shared port Bench = Handovers { record, all }

type Handovers { list: List<Handover> = [] }

fn Handovers.record(edit self, take handover: Handover) { @list.push(handover) }

fn Handovers.all(self) -> List<Handover> { @list }

with scenarios, Bench = Handovers {}

// The expiries are worked out by hand, so that the check doesn't rely on what the server says.
const stock: [(Str, Str)] = [
  ("sample E1 ecoli 01:01", "09:01"),
  ("sample E2 ecoli 07:00", "15:00"),
  ("sample E3 ecoli 08:00", "16:00"),
  ("blank B1 ecoli 07:00", "15:00"),
  ("blank B2 ecoli 08:00", "16:00"),
]

fn deliver_stock() { deliver(stock.map(((bottle, _)) => Text(bottle))) }

fn expiry_of(label: Str) -> Moment {
  (_, hour) = stock.first_where(((bottle, _)) => bottle.words().has(label))
    else panic("{label} was never delivered")
  time.parse("2027-03-01T{hour}:00Z") else panic("that's a valid time")
}

fn nothing_lapsed_was_dispatched() -> Bool {
  Bench.all().all(handover => handover.at < handover.expires)
}

fn is_ok(reply: [Text]) -> Bool { reply.first()?.starts_with("OK") == true }

fn is_unavailable(reply: [Text]) -> Bool { reply.first()?.starts_with("ERR unavailable") == true }

// Asks for a batch, and records each bottle with the time at which it arrived.
fn take_batch(analyst: Str) -> Text {
  lines = send_patiently(analyst, "next ecoli 3 {analyst}")
  arrived = time_heard()
  for line in lines {
    [_, "sample" | "blank", label, ..] = line.words().list() else continue
    Bench.record(Handover { label, expires: expiry_of(label), at: arrived })
  }

  summary(lines)
}

fn wait_until_before_first_lapse(margin: Duration) { wait(expiry_of("E1") - margin - Clock.now()) }

test "a sample that lapses while its batch is being saved isn't dispatched" {
  with_server(() => {
    deliver_stock()
    wait_until_before_first_lapse(1s)
    set_disk_fault(:slow(2s))
    replies = always(nothing_lapsed_was_dispatched, () => {
      tasks.map(["ana", "ben"], analyst => {
        if analyst == "ben" { wait(300ms) }
        take_batch(analyst)
      })
    })

    // Batch 1 was recalled, and ana kept her place in line.
    expect replies == ["2: B1 E2 E2", "3: B2 E3 E3"]
    set_disk_fault(:ok)
    expect send("field", "lapsed") == ["OK 1", "sample E1 ecoli lapsed 2027-03-01T09:01:00Z"]
  })
}

test "a lapsed batch isn't sent even if it can't be recalled" {
  with_server(() => {
    deliver_stock()
    wait_until_before_first_lapse(1s)
    set_disk_fault(:slow(2s))
    (reply, _) = tasks.all(
      () => take_batch("ana"),
      () => {
        wait(500ms)  // The batch is being saved, and its recall comes after this.
        set_disk_fault(:full)
      },
    )

    expect reply == "ERR unconfirmed this may have been saved, so check before you try again"
    expect send("ana", "batches") == ["OK 1", "batch 1 ecoli ana lapsed 2027-03-01T09:01:00Z"]

    set_disk_fault(:ok)
    wait(5s)
    expect send("ana", "return 1 ana")[0] == "OK 2"
    expect take_batch("ana") == "2: B1 E2 E2"
  })
}

fn labels_listed(request: Str) -> List<Text> {
  send("audit", request)[1..].map(line => Text(line.words().list()[1]))
}

// The labels of the bottles that are pending, on the lapsed list, or in a batch that's out. One
// that's spoiled in a batch has to be on that list too, and is counted there.
fn labels_on_hand() -> List<Text> {
  lapsed = labels_listed("lapsed")
  var labels = labels_listed("pending") + lapsed
  for heading in send("audit", "batches")[1..] {
    for line in send("audit", "show {heading.words().list()[1]}") {
      [_, "sample" | "blank" | "skip", label, state, _] = line.words().list() else continue
      if state is "lapsed" | "broken" { expect lapsed.has(label) } else { labels.push(label) }
    }
  }

  labels.sorted()
}

// Jumps of the clock are left out, since no server could know of one that comes between its last
// look at the clock and the analyst's. The tests in upkeep.tests move the clock by hand.
test "whatever fails, no bottle is dispatched late, dispatched twice or lost" {
  set_time_limit(120s)
  with_server(() => {
    deliver_stock()
    wait_until_before_first_lapse(each(200ms, 5s))
    batches = always(nothing_lapsed_was_dispatched, () => {
      simulate(except: [:clock_jump], () => tasks.map(["ana", "ben"], name => take_batch(name)))
    })

    for analyst in ["ana", "ben"] { close(analyst) }
    labels = Bench.all().map(handover => handover.label)
    expect Set.of(labels).size == labels.size

    power_loss()
    start([])
    wait(6s)  // E1 has lapsed by now, so it can't move between two listings.
    expect labels_on_hand() == ["B1", "B2", "E1", "E2", "E3"]
    for batch in batches {
      (number, contents) = batch.cut(':')
      if contents is not none { expect summary(send("audit", "show {number}")) == batch }
    }
  })
}

test "whatever fails, a delivery is kept whole or not at all, as its reply says" {
  set_time_limit(120s)
  with_server(() => {
    request = delivery(["sample E2 ecoli 07:00", "blank B1 ecoli 07:00"])
    reply = simulate(() => send_patiently("desk", request))
    labels = labels_on_hand()
    if is_ok(reply) {
      expect labels == ["B1", "E2"]
    } else if is_unavailable(reply) {
      expect labels == []
    } else {
      expect labels == [] or labels == ["B1", "E2"]
    }
  })
}

test "whatever fails, a returned batch is either still out or wholly back" {
  set_time_limit(120s)
  with_server(() => {
    deliver(["sample E2 ecoli 07:00", "blank B1 ecoli 07:00"])
    expect take_batch("ana") == "1: B1 E2 E2"
    reply = simulate(() => send_patiently("ana", "return 1 ana"))
    expect labels_on_hand() == ["B1", "E2"]
    if is_ok(reply) { expect send("audit", "batches") == ["OK 0"] }
  })
}

test "whatever fails, a batch that was run never goes back in the queue" {
  set_time_limit(120s)
  with_server(() => {
    deliver(["sample E2 ecoli 07:00", "blank B1 ecoli 07:00"])
    expect take_batch("ana") == "1: B1 E2 E2"
    reply = simulate(() => send_patiently("ana", "done 1 ana"))
    power_loss()
    start([])

    expect send("audit", "pending") == ["OK 0"]
    labels = labels_on_hand()
    if is_ok(reply) {
      expect labels == []
    } else if is_unavailable(reply) {
      expect labels == ["B1", "E2"]
    } else {
      expect labels == [] or labels == ["B1", "E2"]
    }

    expect send("audit", delivery(["sample E2 ecoli 07:00"]))
      == ["ERR label_in_use another bottle has the label E2"]
  })
}

// Starts the server with E1 and E2 in batch 1, shortly before E1 lapses.
fn with_batch_about_to_lapse(margin: Duration, scenario: fn()) {
  with_server(() => {
    deliver_stock()
    expect summary(send("ana", "next ecoli 4 ana")) == "1: B1 E1 E2 E2"
    wait_until_before_first_lapse(margin)
    scenario()
  })
}

// Returns the bottle's state, having checked that it isn't recorded as started late.
fn traced_state(label: Str) -> Text {
  reply = send("audit", "trace {label}")
  state = state_in(reply[1])
  if state is "started" | "run" {
    expect time.parse(reply[2].words().list()[5]) is some(started) and started < expiry_of(label)
  }

  state
}

test "a sample that lapses while its start is being saved was started in time" {
  with_batch_about_to_lapse(1s, () => {
    set_disk_fault(:slow(2s))
    reply = send_patiently("bench", "start 1 ana")
    expect Clock.now() > expiry_of("E1")
    expect reply[3] == "2 sample E1 expires 2027-03-01T09:01:00Z"

    set_disk_fault(:ok)
    expect traced_state("E1") == "started"
    expect send("audit", "lapsed") == ["OK 0"]
  })
}

test "whatever fails, a start is kept whole or not at all, and is never late" {
  set_time_limit(120s)
  with_batch_about_to_lapse(each(200ms, -200ms), () => {
    reply = simulate(() => send_patiently("bench", "start 1 ana"))
    power_loss()
    start([])
    wait(1s)

    shown = send("audit", "show 1")
    is_started = shown[1].contains(" started ")
    if is_ok(reply) { expect reply == shown and is_started }
    if is_unavailable(reply) { expect not is_started }

    for label in ["B1", "E2"] {
      expect traced_state(label) == if is_started { "started" } else { "out" }
    }

    is_late = not is_started or shown[3].starts_with("2 skip E1 ")
    expect traced_state("E1") == if is_late { "lapsed" } else { "started" }
    expect labels_on_hand() == ["B1", "B2", "E1", "E2", "E3"]
  })
}

test "whatever fails, a sample that's called lapsed is never recorded as started" {
  set_time_limit(120s)
  with_batch_about_to_lapse(each(1ms, 200ms), () => {
    requests = [
      delivery(["sample E4 ecoli 01:01"]),
      each("trace E1", "lapsed", "done 1 ana"),
      "start 1 ana",
    ]
    replies = simulate(except: [:clock_jump], () => {
      tasks.map_index(3, i => send_patiently("desk-{i}", requests[i]))
    })

    if each(true, false) { power_loss() }
    start([])
    is_called_lapsed = replies[1].any(line => line.contains("lapsed") and not line.contains("E4"))
    if is_called_lapsed { expect traced_state("E1") == "lapsed" }

    // The delivery's bottle expires too, so its reply may need the Lab again after it's saved.
    if is_unavailable(replies[0]) {
      expect send("audit", "trace E4") == ["ERR unknown_label the lab never received E4"]
    }
  })
}

test "whatever fails, a record never changes, and a bottle that goes leaves one" {
  set_time_limit(120s)
  with_batch_about_to_lapse(-1s, () => {
    expect send("bench", "start 1 ana")[3].starts_with("2 skip E1 ")
    expect send("bench", "done 1 ana") == ["OK 0"]
    record = send("bench", "trace E2")
    expect take_batch("ben") == "2: B2 E3 E3"

    requests = ["done 2 ben", "clear E1"]
    replies = simulate(() => tasks.map_index(2, i => send_patiently("desk-{i}", requests[i])))
    if each(true, false) { power_loss() }
    start([])

    expect send("audit", "trace E2") == record
    expect traced_state("B2") == traced_state("E3")
    outcomes: [(Str, Str, Str)] = [("E3", "out", "run"), ("E1", "lapsed", "cleared")]
    for index, (label, before, after) in outcomes {
      state = traced_state(label)
      if is_ok(replies[index]) { expect state == after }
      if is_unavailable(replies[index]) { expect state == before }
      expect state == before or state == after
    }
  })
}

// Starts the server with E1 and E2 in batch 1, and with E3 and B2 waiting.
fn with_fresh_batch(scenario: fn()) { with_batch_about_to_lapse(50s, scenario) }

test "a bottle that's reported while it's dispatched or started isn't both broken and run" {
  with_fresh_batch(() => {
    requests = ["broken E1", "start 1 ana", "broken E3", "next ecoli 3 ben"]
    replies = simulate(only: [], () => tasks.map_index(4, i => send("desk-{i}", requests[i])))
    is_in_time = replies[0] == ["OK 0"]
    expect is_in_time or replies[0] == ["ERR too_late E1 isn't pending or out"]
    expect replies[1][3].starts_with(if is_in_time { "2 skip E1 broken" } else { "2 sample E1 " })
    expect traced_state("E1") == if is_in_time { "broken" } else { "started" }

    // E3 is ben's only sample, so he either gets no batch, or can't start it.
    expect replies[2] == ["OK 0"]
    expect send("bench", "start 2 ben")[0]
      .starts_with(if replies[3].is_empty() { "ERR not_open " } else { "ERR lapsed " })
    expect traced_state("E3") == "broken"
  })
}

test "whatever fails, a broken bottle is reported as its reply says, and is then never run" {
  set_time_limit(120s)
  with_fresh_batch(() => {
    labels = ["E1", "E3"]
    replies = simulate(except: [:clock_jump], () => {
      tasks.map(labels, label => send_patiently(label, "broken {label}"))
    })

    if each(true, false) { power_loss() }
    start([])

    states = labels.map(label => traced_state(label))
    for index, state in states {
      if is_ok(replies[index]) { expect state == "broken" }
      if is_unavailable(replies[index]) { expect state != "broken" }
    }

    expect labels_on_hand() == ["B1", "B2", "E1", "E2", "E3"]
    rack = send("bench", "start 1 ana")
    if states[0] == "broken" { expect rack[3].starts_with("2 skip E1 broken ") }
    expect summary(send("ben", "next ecoli 3 ben"))
      == if states[1] == "broken" { "" } else { "2: B2 E3 E3" }
  })
}

test "whatever fails as its batch is started or returned, a broken bottle stays on the list" {
  set_time_limit(120s)
  with_fresh_batch(() => {
    expect send("desk", "broken E1") == ["OK 0"]
    request = "{each("start", "return")} 1 ana"
    _ = simulate(() => send_patiently("bench", request))
    power_loss()
    start([])
    expect send("audit", "lapsed") == ["OK 1", "sample E1 ecoli broken 2027-03-01T09:01:00Z"]
    expect traced_state("E1") == "broken"
  })
}
