// Saves and loads a Lab in small rows. Saving one whole takes several times its own memory.
part of lab

import bytes { Bytes }
import server/state_machine

// A part of a snapshot. The bottles that a batch holds are saved with it.
pub type SavedRow =
  | batch_count(Int)
  | retired(label: Name)  // by a build that kept no records
  | cleared(Bottle)
  | run(BatchNumber, Run)
  | pending(Bottle)
  | set_aside(Bottle)
  | batch(BatchNumber, Batch)
  | received_under(label: Name, Duration)

pub SavedRow is Bytes

pub Lab is state_machine.InRows {
  fn each_row(self, save: fn(take SavedRow)) {
    save(:batch_count(@batch_count))
    for label, fate in @retired {
      match fate {
        :unrecorded => save(:retired(label))
        :cleared(bottle) => save(:cleared(bottle.value))
        :run(_) => {}
      }
    }

    for number, run in @runs { save(:run(number, run)) }
    for number, batch in @open_batches { save(:batch(number, batch)) }
    for _, entry in @on_hand {
      if entry.own_row() is some(row) { save(row) }
    }

    for label, time in @received_under { save(:received_under(label, time)) }
  }

  fn restore(edit self, row: SavedRow) {
    match row {
      :batch_count(count) => {
        if not @open_batches.is_empty() or not @runs.is_empty() { unsound_snapshot() }
        @batch_count = count
      }
      :retired(label) => {
        if @is_used(label) { unsound_snapshot() }
        @retired[label] = :unrecorded
      }
      :cleared(bottle) => {
        if @is_used(bottle.label) { unsound_snapshot() }
        @retired[bottle.label] = :cleared(Box.of(bottle))
      }
      :run(number, run) => {
        if run.batch.started is none { unsound_snapshot() }
        held = @new_bottles_of(number, run.batch)
        retire_all(edit @on_hand, edit @retired, held, :run(number))
        @runs[number] = run
      }
      :pending(bottle) | :set_aside(bottle) => {
        if @is_used(bottle.label) { unsound_snapshot() }
        place: Place = if row is :pending(_) { :pending } else { :set_aside }
        @on_hand[bottle.label] = Entry { bottle, place }
      }
      :batch(number, batch) => {
        held = @new_bottles_of(number, batch)
        put_all(edit @on_hand, held, place_in(number, batch))
        prove every label, entry in @on_hand {
          (old @on_hand).get(label) == entry
            or (entry.place == place_in(number, batch) and batch.holds(entry.bottle))
        }

        @open_batches[number] = batch
      }
      :received_under(label, time) => @received_under[label] = time
    }
  }

  fn restore_whole(edit self, saved: [u8]) -> Bool {
    whole = bytes.try_decode<WholeLab>(saved) else return false
    whole.into_rows(row => @restore(row))
    true
  }
}

// Returns the bottles that a saved batch holds, having checked that none of it is loaded yet.
fn Lab.new_bottles_of(self, number: BatchNumber, batch: Batch) -> List<Bottle> {
  if Int(number) > @batch_count or @open_batches.has(number) or @runs.has(number) {
    unsound_snapshot()
  }

  held = batch.held()
  @check_labels_are_new(held) catch _ { unsound_snapshot() }
  held
}

fn Entry.own_row(self) -> SavedRow? {
  match @place {
    :pending => :pending(@bottle)
    :set_aside => :set_aside(@bottle)
    :in_batch(_) | :started(_) => none
  }
}

fn unsound_snapshot() -> never {
  panic("a snapshot has the rows that each_row saved, in order")
}
