// The client that's run at an instrument or the receiving desk. It makes one request, and prints
// the reply's lines.
import cli
import error
import io
import net
import settings
import server/listener
import /src/batches { RackSize }
import /src/bottles { Name }
import /src/requests { DeliverySize }

const max_input_size = 1 << 20
const max_reply_line_size = 1_024
const reply_timeout = 60s

type Number = Int where it >= 1

type Action =
  | receive                                          // enter the delivery on standard input
  | next(test: Name, rack: RackSize, analyst: Name)  // wait for a batch that fits the rack
  | start(batch: Number, analyst: Name)              // record that a batch's run has begun
  | done(batch: Number, analyst: Name)               // record that a batch was run
  | return_unrun(batch: Number, analyst: Name)       // give back a batch that wasn't run
  | show(batch: Number)                              // print a batch again
  | batches                                          // list the batches that are out
  | pending                                          // list the bottles that are waiting
  | broken(label: Name)                              // report that a bottle is broken
  | lapsed                                           // list the bottles to collect again
  | clear(label: Name)                               // take a bottle off that list
  | trace(label: Name)                               // say where a bottle is, or how it was run

Action is cli.Cli { return_unrun as "return" }

// Talks to the lab's queue of seawater samples.
data Options {
  server: settings.Peer,  // where the queue server listens
  action: Action,
}

Options is cli.Cli { action as "COMMAND" }

// The exit code is 2 for a bad option, and 1 for a refusal or any other failure.
pub fn main() -> u8 {
  Options { server, action } = cli.read<Options>("client") catch e { return cli.report(e) }
  request = request_for(action)
  is_waiting = action is :next(_, _, _)

  socket = net.connect(server.host, server.port)
  var connection =
    listener.wrap_outgoing(socket.id(), if is_waiting { forever } else { reply_timeout })
  reply = exchange(edit connection, request) catch _ {
    Log.line("no complete reply came, but the request may have been carried out")
    if is_waiting {
      Log.line("use `batches` to see whether a batch is out under your name")
    }

    return 1
  }

  match reply {
    :lines(lines) => {
      for line in lines { Console.print(line) }
      0
    }
    :error(message) => {
      Log.line("the server said {message}")
      1
    }
  }
}

fn request_for(action: Action) -> Text {
  match action {
    :receive => delivery_request(io.read_stdin(max_input_size).utf8_lossy())
    :next(test, rack, analyst) => "next {test} {rack} {analyst}"
    :start(batch, analyst) => "start {batch} {analyst}"
    :done(batch, analyst) => "done {batch} {analyst}"
    :return_unrun(batch, analyst) => "return {batch} {analyst}"
    :show(batch) => "show {batch}"
    :batches => "batches"
    :pending => "pending"
    :broken(label) => "broken {label}"
    :lapsed => "lapsed"
    :clear(label) => "clear {label}"
    :trace(label) => "trace {label}"
  }
}

fn delivery_request(input: Str) -> Text {
  var lines = List<Str>()
  for index, line in input.lines() {
    if line.is_blank() { continue }
    if requests.parse_arrival(line) is none {
      fail error.other("line {index + 1} should be: sample|blank LABEL TEST COLLECTED")
    }

    lines.push(line)
  }

  size = DeliverySize.of(lines.size) else fail error.other("a delivery has 1 to 1,000 bottles")
  "receive {size}\n{lines.join("\n")}"
}

type Reply = lines(List<Text>) | error(Text)

// Reads the whole reply before any of it is printed, so that nobody loads half of a batch.
fn exchange(edit connection: listener.Connection, request: Str) -> Reply {
  connection.send("{request}\n")
  status = connection.read_line(max_reply_line_size).utf8_lossy()
  count = status.strip_prefix("OK ")?.to_int() else return :error(status)

  var lines = List<Text>()
  for _ in 0..count {
    lines.push(connection.read_line(max_reply_line_size).utf8_lossy())
  }

  :lines(lines)
}
