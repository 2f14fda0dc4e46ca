// The commands of builds that kept no records. They're only run from a log that such a build left.
part of lab

// The command has no time, so there's no telling whether the batch started in time.
pub fn Lab.finish_unrecorded(edit self, number: BatchNumber, analyst: Name) {
  claim if fails { identical(self, old self) }
  claim succeeds == (old self).is_unstarted(number, analyst)
  claim if succeeds {
    every label, entry in old @on_hand {
      if entry.place == :in_batch(number) {
        @retired.get(label) == :unrecorded
      } else {
        @on_hand.get(label) == entry
      }
    }
  }

  finished = @unstarted_batch_held_by(number, analyst).bottles()
  retire_all(edit @on_hand, edit @retired, finished, :unrecorded)
  @open_batches.swap_remove(number)
}

pub fn Lab.clear_unrecorded(edit self, label: Name, now: Moment) {
  claim if fails { identical(self, old self) }
  claim succeeds == (old self).can_clear(label, now)
  claim if succeeds {
    not @on_hand.has(label) and @retired.get(label) == :unrecorded
  }

  claim every other, entry in old @on_hand { other == label or @on_hand.get(other) == entry }

  _ = @bottle_to_clear(label, now)
  @retired[label] = :unrecorded
  @on_hand.swap_remove(label)
}
