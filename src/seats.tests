// The limit on how many analysts may wait.
import tasks
import server/listener
import server/scenarios { close, set_disk_fault, wait }
import ./main
import ./scene { ask, deliver, hear, next_batch, send_patiently, settings, summary }
import ./talk

with scenarios

// A scene has no shortage of file descriptors, so this server is given eight connections.
fn with_few_connections(scenario: fn()) {
  limits = listener.Options { ..talk.options, max_connections: 8 }
  scenarios.run(() => {
    main.run(limits) catch _ { return 1 }
    0
  }, settings: settings, scenario)
}

const unavailable = "ERR unavailable nothing was changed, so try again later"

type Test = ecoli | nitrate
type Count = Int where 1 <= it <= 4
type Visit = ask(Test, Count) | deliver(Test) | leave
type Visits = List<Visit> where it.size <= 12

// `line` has the analysts who wait, in order, and `stock` has a test for each batch that's on hand.
type Room { line: List<(Text, Test)> = [], stock: List<Test> = [], count: Int = 0 }

fn Room.ask(edit self, test: Test) {
  @count += 1
  name = "analyst-{@count}"
  reply = next_batch(name, test.name)
  if @stock.find(test) is some(at) {
    expect reply.contains(": B")
    @stock.remove(at)
  } else if @line.size < 6 {
    expect reply == ""
    @line.push((name, test))
    return
  } else {
    expect reply == unavailable
  }

  close(name)
}

fn Room.deliver(edit self, test: Test) {
  @count += 1
  deliver(["sample S{@count} {test.name} 08:00", "blank B{@count} {test.name} 08:00"])
  at = @line.find_where(((_, wanted)) => wanted == test) else return @stock.push(test)
  (name, _) = @line.remove(at)
  expect summary(hear(name)).ends_with(": B{@count} S{@count} S{@count}")
  close(name)
}

test "however analysts come and go, a delivery gets in, and nobody loses their place" (
  visits: Visits,
) {
  set_time_limit(120s)
  with_few_connections(() => {
    var room = Room {}
    for visit in [Visit.ask(:ecoli, 4)] + visits + [Visit.deliver(:ecoli)] {
      match visit {
        :ask(test, count) => for _ in 0..count { room.ask(test) }
        :deliver(test) => room.deliver(test)
        :leave => if not room.line.is_empty() { close(room.line.remove(0).0) }
      }

      wait(100ms)
    }
  })
}

test "of the analysts who ask at once, only as many wait as there's room for" {
  with_few_connections(() => {
    wait(1s)  // The connection by which the scene saw that the server listens has to end first.
    replies = simulate(only: [], () => tasks.map_index(8, i => next_batch("analyst-{i}")))
    expect replies.sorted() == List.filled(6, Text("")) + List.filled(2, Text(unavailable))
  })
}

test "an analyst who needn't wait is served with no seat, and stays ahead if a batch is replaced" {
  with_few_connections(() => {
    for i in 0..6 { expect next_batch("analyst-{i}", "nitrate") == "" }
    deliver(["sample E1 ecoli 01:01", "sample E2 ecoli 07:00", "sample E3 ecoli 08:00"])
    deliver(["blank B1 ecoli 07:00", "blank B2 ecoli 08:00"])
    wait(Clock.now().round_up(1m) - 1s - Clock.now())
    set_disk_fault(:slow(2s))
    replies = tasks.map(["ana", "ben"], name => {
      if name == "ben" {
        wait(300ms)
        close("analyst-0")  // That frees a seat.
        wait(3s)
      }

      summary(send_patiently(name, "next ecoli 3 {name}"))
    })

    expect replies == ["2: B1 E2 E2", "3: B2 E3 E3"]
  })
}
