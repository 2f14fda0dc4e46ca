// Parses what clients send. README.md describes the protocol.
import time
import ./batches { BatchNumber, Order, RackSize }
import ./bottles { Kind, Name }
import ./intake { Arrival }

pub const max_line_size = 256

pub type DeliverySize = Int where 1 <= it <= 1_000

pub type Request = next(Order) | change(Change) | question(Question)

// A request that's saved before it's answered, and needs no wait in line.
pub type Change =
  | receive(DeliverySize)  // That many lines follow, each with an Arrival.
  | start_batch(BatchNumber, analyst: Name)
  | finish_run(BatchNumber, analyst: Name)
  | return_batch(BatchNumber, analyst: Name)
  | report_broken(label: Name)
  | clear_bottle(label: Name)

// A request that changes nothing.
pub type Question = show(BatchNumber) | open_batches | pending | lapsed | trace(label: Name)

pub fn parse(line: [u8]) -> Request? {
  match (try line.utf8()).words().list() {
    ["receive", size] => :change(:receive(try DeliverySize.of(try size.parse_digits(10))))
    ["next", test, rack, analyst] => :next(Order {
      test: try Name.of(test),
      rack: try RackSize.of(try rack.parse_digits(10)),
      analyst: try Name.of(analyst),
    })
    ["start", number, analyst] =>
      :change(:start_batch(try parse_number(number), try Name.of(analyst)))
    ["done", number, analyst] =>
      :change(:finish_run(try parse_number(number), try Name.of(analyst)))
    ["return", number, analyst] =>
      :change(:return_batch(try parse_number(number), try Name.of(analyst)))
    ["show", number] => :question(:show(try parse_number(number)))
    ["batches"] => :question(:open_batches)
    ["pending"] => :question(:pending)
    ["lapsed"] => :question(:lapsed)
    ["broken", label] => :change(:report_broken(try Name.of(label)))
    ["clear", label] => :change(:clear_bottle(try Name.of(label)))
    ["trace", label] => :question(:trace(try Name.of(label)))
    else => none
  }
}

fn parse_number(word: Str) -> BatchNumber? { BatchNumber(try Int.of(try word.to_u64())) }

pub fn parse_arrival(line: [u8]) -> Arrival? {
  [kind, label, test, collected] = (try line.utf8()).words().list() else return none
  Arrival {
    kind: try Kind.from_name(kind),
    label: try Name.of(label),
    test: try Name.of(test),
    collected: try time.parse(collected),
  }
}
