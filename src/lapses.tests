// Races requests against a start and an expiry, while each sync of the disk takes a second.
import tasks
import time
import server/scenarios { set_disk_fault }
import ./scene {
  ask, deliver, delivery, expiring_at, next_second, send_patiently, state_in, summary, text_of,
  time_heard, wait_until, with_server,
}

with scenarios

data Heard { lines: List<Text>, at: Moment }

// Sends each request at its time, on a connection of its own.
fn race(requests: [(Moment, Text)]) -> List<Heard> {
  set_disk_fault(:slow(1s))
  heard = tasks.map_index(requests.size, index => {
    (at, request) = requests[index]
    wait_until(at)
    lines = send_patiently("racer-{index}", request)
    Heard { lines, at: time_heard() }
  })

  set_disk_fault(:ok)
  heard
}

test "a sample that starts while a reply waits for the disk isn't called lapsed" {
  with_server(() => {
    t = next_second()
    deliver([
      expiring_at("sample S1", t + 4s),
      expiring_at("sample S2", t + 10m),
      expiring_at("blank B1", t + 10m),
    ])
    expect summary(ask("next ecoli 24 ana")) == "1: B1 S1 S2 S2"
    var requests: List<(Moment, Text)> = [
      (t + 3.4s, delivery([expiring_at("sample S3", t + 1h)])),
      (t + 3.5s, "trace S1"),
      (t + 3.5s, "show 1"),
      (t + 3.5s, "batches"),
    ]
    is_started = each(true, false)
    if is_started { requests.push((t + 3.7s, "start 1 ana")) }

    heard = race(requests)
    expect heard[1].at >= t + 4s
    if is_started {
      expect heard[4].lines[3] == "2 sample S1 expires {text_of(t + 4s)}"
      expect state_in(heard[1].lines[1]) is "out" | "started"
      for reply in heard {
        expect reply.lines[0].starts_with("OK ") and not reply.lines.join("\n").contains("lapsed")
      }
    } else {
      expect heard[1].lines == ["OK 1", "sample S1 ecoli lapsed deadline {text_of(t + 4s)}"]
      expect heard[2].lines[3] == "2 sample S1 lapsed {text_of(t + 4s)}"
      expect heard[3].lines == ["OK 1", "batch 1 ecoli ana lapsed {text_of(t + 4s)}"]
    }
  })
}

test "a stream of expiries and deliveries doesn't put a reply off" {
  with_server(() => {
    t = next_second()
    deliver(List.filled_by(60, n => expiring_at("sample S{n}", t + 3s + 100ms * n)))
    writes =
      List.filled_by(12, n => (t + 3s + 500ms * n, delivery([expiring_at("blank B{n}", t + 1h)])))
    heard = race([(t + 3.1s, Text("pending"))] + writes)

    // They go on until T+9s.
    expect heard[0].lines[1].contains(" lapsed ") and heard[0].at < t + 8s
  })
}

type Sample = Int where 1 <= it <= 4
type Number = Int where 1 <= it <= 2
type Tenths = Int where 0 <= it <= 12

type Request =
  | deliver
  | next
  | start(Number)
  | done(Number)
  | give_back
  | drop(Sample)
  | trace(Sample)
  | show(Number)
  | batches
  | pending
  | lapsed

// Each is sent that many tenths of a second after T+3.3s.
type Requests = List<(Request, Tenths)> where it.size <= 6

fn Request.line(self, t: Moment) -> Text {
  match self {
    :deliver => delivery([expiring_at("sample S4", t + 4.15s)])
    :next => "next ecoli 24 ana"
    :start(number) => "start {number} ana"
    :done(number) => "done {number} ana"
    :give_back => "return 1 ana"
    :drop(sample) => "broken S{sample}"
    :trace(sample) => "trace S{sample}"
    :show(number) => "show {number}"
    :batches => "batches"
    :pending => "pending"
    :lapsed => "lapsed"
  }
}

fn moment(word: Str) -> Moment { time.parse(word) else panic("{word} should be a time") }

// Returns when the bottle started, if it did.
fn start_of(label: Str) -> Moment? {
  [_, _, _, _, "started", at, ..] =
    (try ask("trace {label}").get(2)).words().list() else return none
  moment(at)
}

fn check_line(line: Str, heard_at: Moment) {
  match line.words().list() {
    ["batch", number, _, _, "lapsed", expires] => {
      started = ask("trace B{number}").get(2)?.starts_with("batch {number} ") == true
      if started and start_of("B{number}") is some(at) { expect at >= moment(expires) }
    }
    ["sample", label, "ecoli", state, .., expires] | [_, _, label, state, expires] => {
      if state == "lapsed" { expect start_of(label) is none }
      if state is "expires" | "pending" | "out" and moment(expires) <= heard_at - 10ms {
        expect start_of(label) is not none
      }
    }
    else => {}
  }
}

// S1 and S2 are out in batch 1 and S3 is waiting, and they all expire soon after T+4s.
fn check_replies(requests: [(Request, Tenths)]) {
  with_server(() => {
    t = next_second()
    deliver([
      expiring_at("sample S1", t + 4.05s),
      expiring_at("sample S2", t + 4.25s),
      expiring_at("blank B1", t + 10m),
    ])
    expect summary(ask("next ecoli 24 ana")) == "1: B1 S1 S2 S2"
    deliver([expiring_at("sample S3", t + 4.35s), expiring_at("blank B2", t + 20m)])

    write = (t + 3.2s, delivery([expiring_at("sample S9", t + 1h)]))
    heard = race(
      [write]
        + requests.map(((request, tenths)) => { (t + 3.3s + 100ms * tenths, request.line(t)) })
    )
    for reply in heard {
      for line in reply.lines { check_line(line, reply.at) }
    }
  })
}

test "a reply calls a bottle lapsed exactly if it has lapsed unstarted" (requests: Requests) {
  set_time_limit(120s)
  check_replies(requests + [(each(Request.start(1), Request.done(1)), 4)])
}

// Random requests seldom start a batch before its analyst has been sent it.
test "that holds for a bottle that's dispatched and started while its reply waits" {
  check_replies([
    (
      each(Request.deliver, Request.give_back, Request.pending, Request.trace(3), Request.batches),
      0,
    ),
    (each(Request.give_back, Request.show(1)), 1),
    (:next, 2),
    (each(Request.start(2), Request.done(2), Request.lapsed), each(4, 8)),
  ])
}
