// Handles one connection: it reads each request, carries it out, and sends the reply.
import error
import net
import server/listener
import ./answers { Answer }
import ./bottles { Bottle }
import ./engine
import ./intake { Arrival, HoldingTimes }
import ./lapses
import ./lobby
import ./memory
import ./refusal { Refusal }
import ./replies
import ./requests { Change, DeliverySize, max_line_size }

pub const options: listener.Options = listener.Options {
  request_read_timeout: 30s,
  shutdown_timeout: 4s,
  // This lifts the limit on one Internet address, which would shut out a desk that shares its
  // address with the waiting analysts.
  behind_proxy: true,
}

// The client may be speaking another protocol, so its later lines mustn't run as requests.
data BadInput { reply: Text }

pub fn handle_connection(edit connection: listener.Connection, holding_times: HoldingTimes) {
  loop {
    connection.mark_idle()  // A shutdown doesn't wait for a connection that is between requests.
    reply = serve_request(edit connection, holding_times) catch e {
      match e {
        BadInput(bad) => return connection.send(bad.reply)
        listener.EndReason(reason) => fail reason
        Refusal(refusal) => replies.refused(refusal)
        error.Error(failure) => {
          Log.line("a request failed: {failure}")
          replies.failed(failure)
        }
      }
    }

    // A batch mustn't be held back behind a later request, since its samples could lapse meanwhile.
    connection.send(reply)
    connection.flush()
  }
}

fn serve_request(edit connection: listener.Connection, holding_times: HoldingTimes) -> Text {
  line = connection.read_line(max_line_size)
  request = requests.parse(line) else fail BadInput { reply: replies.bad_request }
  known_until = lapses.known_until()
  match request {
    :next(order) => {
      if not holding_times.has(order.test) { fail Refusal.unknown_test(order.test) }
      lobby.wait_for_batch(edit connection, order)
    }
    :question(question) => {
      memory.reserve_for_reply(edit connection, question)
      lapses.reply(engine.ask(question), known_until)
    }
    :change(change) => {
      answer = make_change(edit connection, change, holding_times)

      // The change is saved by now, so a failure mustn't say that nothing was changed.
      lapses.reply(answer, known_until) catch error.Error(failure) { fail failure.as_partly_done() }
    }
  }
}

fn make_change(
  edit connection: listener.Connection,
  change: Change,
  holding_times: HoldingTimes,
) -> Answer {
  // A delivery is saved as it was read, and each bottle's holding time runs from its collection.
  claim before engine.execute(command) {
    if command is :receive_timed(delivery, received_under) {
      identical(received_under, holding_times)
        and last read_arrivals returned arrivals
        and delivery.size == arrivals.size
        and every at, arrival in arrivals {
          holding_times.get(arrival.test) is some(holding_time)
            and delivery[at] == Bottle {
              label: arrival.label,
              kind: arrival.kind,
              test: arrival.test,
              expires: arrival.collected + holding_time,
            }
        }
    }
  }

  match change {
    :receive(size) => {
      arrivals = read_arrivals(edit connection, size)
      now = Clock.now()
      delivery = arrivals.map(arrival => arrival.to_bottle(holding_times, now))
      memory.check_room_for_delivery()
      engine.execute(:receive_timed(delivery, holding_times))
    }
    :start_batch(number, analyst) =>
      lapses.time_start(number, now => engine.execute(:start_batch(number, analyst, now)))
    :finish_run(number, analyst) =>
      lapses.time_start(number, now => engine.execute(:finish_run(number, analyst, now)))
    :return_batch(number, analyst) => engine.execute(:return_batch(number, analyst))
    :report_broken(label) => engine.execute(:report_broken(label, Clock.now()))
    :clear_bottle(label) => engine.execute(:clear_bottle(label, Clock.now()))
  }
}

fn read_arrivals(edit connection: listener.Connection, size: DeliverySize) -> List<Arrival> {
  var arrivals = List<Arrival>()
  for number in 1..=size {
    arrival = requests.parse_arrival(connection.read_line(max_line_size))
      else fail BadInput { reply: replies.bad_arrival(number) }
    arrivals.push(arrival)
  }

  arrivals
}

// The listener calls this whenever a connection ends, unless handle_connection returned normally.
pub fn send_goodbye(socket: net.Conn, reason: listener.EndReason) {
  match reason {
    :full => _ = Net.write(socket, replies.busy)
    :too_long => _ = Net.write(socket, replies.too_long)
    :draining | :idle | :stopped(_) | :closed | :aborted => {}
  }
}
