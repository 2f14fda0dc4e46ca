// Checks the rules from the analysts' side, while the disk, the process and the clock misbehave.
import tasks
import time
import server/scenarios { set_disk_fault, wait, write_bytes_until }
import ./scene { deliver, send, summary, with_server }

// A position in a batch that reached an analyst.
data Handover { label: Text, expires: Moment, at: Moment }

shared port Bench = Handovers { record, all }

type Handovers { list: List<Handover> = [] }

fn Handovers.record(edit self, take handover: Handover) { @list.push(handover) }

fn Handovers.all(self) -> List<Handover> { @list }

with scenarios, Bench = Handovers {}

// The expiries are worked out by hand, so that the check doesn't rely on what the server says.
const stock: [(Str, Str)] = [
  ("sample E1 ecoli 01:01", "09:01"),
  ("sample E2 ecoli 07:00", "15:00"),
  ("sample E3 ecoli 08:00", "16:00"),
  ("blank B1 ecoli 07:00", "15:00"),
  ("blank B2 ecoli 08:00", "16:00"),
]

fn expiry_of(label: Str) -> Moment {
  (_, hour) = stock.first_where(((bottle, _)) => bottle.words().has(label))
    else panic("{label} was never delivered")
  time.parse("2027-03-01T{hour}:00Z") else panic("that's a valid time")
}

fn nothing_lapsed_was_dispatched() -> Bool {
  Bench.all().all(handover => handover.at < handover.expires)
}

// Asks for a batch, and records each bottle with the time at which the reply began to arrive.
fn take_batch(analyst: Str) -> Text {
  var arrived: Moment? = none
  reply = write_bytes_until(analyst, "next ecoli 3 {analyst}\n", 20s, partial => {
    if arrived is none and not partial.bytes().is_empty() { arrived = Clock.now() }
    partial.bytes().count(byte => byte == '\n') >= 5 or partial.bytes().starts_with("ERR")
  })

  lines = reply.bytes().utf8_lossy().lines().map(line => Text(line))
  for line in lines {
    [_, "sample" | "blank", label, ..] = line.words().list() else continue
    Bench.record(Handover { label, expires: expiry_of(label), at: arrived else Clock.now() })
  }

  summary(lines)
}

fn wait_until_before_first_lapse(margin: Duration) { wait(expiry_of("E1") - margin - Clock.now()) }

test "a sample that lapses while its batch is being saved isn't dispatched" {
  with_server(() => {
    deliver(stock.map(((bottle, _)) => bottle))
    wait_until_before_first_lapse(1s)
    set_disk_fault(:slow(2s))
    replies = always(nothing_lapsed_was_dispatched, () => {
      tasks.map(["ana", "ben"], analyst => {
        if analyst == "ben" { wait(300ms) }
        take_batch(analyst)
      })
    })

    // Batch 1 was recalled, and ana kept her place in line.
    expect replies == ["2: B1 E2 E2", "3: B2 E3 E3"]
    set_disk_fault(:ok)
    expect send("field", "lapsed") == ["OK 1", "sample E1 ecoli lapsed 2027-03-01T09:01:00Z"]
  })
}
