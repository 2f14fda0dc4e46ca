// The lab's bottles, and the rules for moving them. Nothing here waits or reads the clock. A change
// isn't rolled back if it fails, so each one makes all of its checks before its first edit.
import bytes { Bytes }
import ./bottles { Bottle, Name }
import ./refusal { Refusal }

const max_on_hand = 50_000

pub type Place = pending

data Entry { bottle: Bottle, place: Place }

pub type Lab { on_hand: Map<Name, Entry> = Map() }
pub Lab is Bytes

pub fn Lab.new() -> Lab { Lab {} }

// Takes in all of a delivery, or none of it.
pub fn Lab.receive(edit self, delivery: [Bottle]) {
  var labels = Set<Name>()
  for bottle in delivery {
    if @on_hand.has(bottle.label) or not labels.add(bottle.label) {
      fail Refusal.label_in_use(bottle.label)
    }
  }

  if @on_hand.size + delivery.size > max_on_hand { fail Refusal.too_many_on_hand }
  for bottle in delivery { @on_hand[bottle.label] = Entry { bottle, place: :pending } }
}

// Returns the bottles that a batch could still take, in no particular order.
pub fn Lab.pending(self, now: Moment) -> List<Bottle> {
  @on_hand.filter_map((_, entry) => if entry.is_usable(now) { entry.bottle } else { none })
}

fn Entry.is_usable(self, now: Moment) -> Bool { @place == :pending and not @bottle.has_lapsed(now) }
