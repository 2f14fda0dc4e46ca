// Shares the server's memory among the Lab's data, the replies and the waiting analysts.
import error
import serving
import server/config
import server/listener
import ./engine
import ./lab
import ./refusal { Refusal }
import ./requests { Question }

// Deliveries stop at 70% of the memory, and the engine undoes a command that takes it past 80%. So
// a Lab that has filled its memory is within this. Not far above it, every request is stopped.
const max_data_percent = 80

// Roughly the bytes that it takes to make one line of a list, with the longest names.
const memory_per_line = 900

// Roughly the most by which a bottle's record is larger than the bottle was while it waited.
const memory_per_record = 350

// The listener would let connections take half of the memory, which the Lab may need.
const analysts_per_megabyte = 3

pub fn check_at_start() {
  if serving.lasts_past(max_data_percent, 0) {
    fail error.other("the server needs more memory for this data than it has (see STET_MEMORY)")
  }
}

// Working off the queue takes memory, so a delivery mustn't use what the bottles on hand will need.
// The Lab is only asked how many those are if it could matter.
pub fn check_room_for_delivery() {
  if has_room_for_records(lab.max_on_hand) or has_room_for_records(engine.list_sizes().on_hand) {
    return
  }

  Log.line("a delivery was refused, since memory is full")
  fail Refusal.out_of_memory
}

fn has_room_for_records(count: Int) -> Bool {
  config.has_memory_for_growth(count * memory_per_record)
}

pub fn reserve_for_reply(edit connection: listener.Connection, question: Question) {
  line_count = match question {
    :open_batches => engine.list_sizes().batches
    :pending => engine.list_sizes().pending
    :lapsed => engine.list_sizes().lapsed
    :show(_) | :trace(_) => return
  }

  connection.reserve_memory(line_count * memory_per_line)
}

// Returns how many analysts may wait. It takes a delivery to end a wait, so they only get three
// quarters of the connections.
pub fn seat_count(limits: listener.Options) -> Size {
  // Only the listener knows how much memory there is, and it fits its connections in half of that.
  // So it's asked how many would fit if they were this large.
  memory_per_connection = three_quarters_of((1 << 20) / 2) / analysts_per_megabyte
  three_quarters_of(
    listener.Options { ..limits, memory_per_connection }.effective_max_connections()
  )
}

fn three_quarters_of(amount: Int) -> Int { amount * 3 / 4 }
