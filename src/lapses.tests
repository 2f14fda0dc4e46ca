// Races requests against a start and an expiry, while each sync of the disk takes a second.
import tasks
import server/scenarios { set_disk_fault, write_bytes }
import ./scene { ask, next_second, receive, summary, text_of, wait_until, with_server }

with scenarios

data Heard { lines: List<Text>, at: Moment }

// Sends each request at its time, on a connection of its own.
fn race(requests: [(Moment, Text)]) -> List<Heard> {
  set_disk_fault(:slow(1s))
  heard = tasks.map_index(requests.size, index => {
    (at, request) = requests[index]
    wait_until(at)
    reply = write_bytes("racer-{index}", "{request}\n", 10s).bytes().utf8_lossy()

    // A scene hands over a reply 100 ms after it arrives.
    Heard { lines: reply.lines().map(line => Text(line)), at: Clock.now() - 100ms }
  })

  set_disk_fault(:ok)
  heard
}

fn arrival(bottle: Str, expires: Moment) -> Text {
  "receive 1\n{bottle} ecoli {text_of(expires - 8h)}"
}

test "a sample that starts while a reply waits for the disk isn't called lapsed" {
  with_server(() => {
    t = next_second()
    receive([("sample S1", t + 4s), ("sample S2", t + 10m), ("blank B1", t + 10m)])
    expect summary(ask("next ecoli 24 ana")) == "1: B1 S1 S2 S2"
    var requests: List<(Moment, Text)> = [
      (t + 3.4s, arrival("sample S3", t + 1h)),
      (t + 3.5s, "trace S1"),
      (t + 3.5s, "show 1"),
      (t + 3.5s, "batches"),
    ]
    is_started = each(true, false)
    if is_started { requests.push((t + 3.7s, "start 1 ana")) }

    heard = race(requests)
    expect heard[1].at >= t + 4s
    if is_started {
      expect heard[4].lines[3] == "2 sample S1 expires {text_of(t + 4s)}"
      expect heard[1].lines[1].words().list()[3] is "out" | "started"
      for reply in heard {
        expect reply.lines[0].starts_with("OK ") and not reply.lines.join("\n").contains("lapsed")
      }
    } else {
      expect heard[1].lines == ["OK 1", "sample S1 ecoli lapsed deadline {text_of(t + 4s)}"]
      expect heard[2].lines[3] == "2 sample S1 lapsed {text_of(t + 4s)}"
      expect heard[3].lines == ["OK 1", "batch 1 ecoli ana lapsed {text_of(t + 4s)}"]
    }
  })
}
