// Takes in deliveries.
part of lab

pub const max_on_hand = 50_000
const max_labels = 1_000_000

// The limits are README.md's, and are written out so that they check the constants.
pub spec fn Lab.can_receive(self, delivery: [Bottle]) -> Bool {
  @are_labels_new(delivery)
    and @on_hand.size + delivery.size <= 50_000
    and @on_hand.size + @retired.size + delivery.size <= 1_000_000
}

spec fn Lab.are_labels_new(self, delivery: [Bottle]) -> Bool {
  bottles.has_no_label_twice(delivery) and every bottle in delivery {
    not @on_hand.has(bottle.label) and not @retired.has(bottle.label)
  }
}

// Takes in all of a delivery, or none of it.
pub fn Lab.receive(edit self, delivery: [Bottle], holding_times: HoldingTimes) {
  claim if fails { identical(self, old self) }
  claim succeeds == (old self).can_receive(delivery)
  claim if succeeds {
    every bottle in delivery {
      @on_hand.get(bottle.label) == Entry { bottle, place: :pending }
    }
  }

  claim if succeeds {
    every bottle in delivery {
      if holding_times.get(bottle.test) is some(time) { @received_under.get(bottle.label) == time }
    }
  }

  claim every label, entry in old @on_hand { @on_hand.get(label) == entry }
  claim every label, entry in @on_hand { (old @on_hand).has(label) or delivery.has(entry.bottle) }

  @check_labels_are_new(delivery)
  if @on_hand.size + delivery.size > max_on_hand { fail Refusal.too_many_on_hand }
  if @on_hand.size + @retired.size + delivery.size > max_labels { fail Refusal.too_many_labels }
  put_all(edit @on_hand, delivery, :pending)
  for bottle in delivery {
    if holding_times.get(bottle.test) is some(time) { @received_under[bottle.label] = time }
  }
}

fn Lab.check_labels_are_new(self, delivery: [Bottle]) {
  claim succeeds == @are_labels_new(delivery)

  var labels = Set<Name>()
  for bottle in delivery {
    if @is_used(bottle.label) or not labels.add(bottle.label) {
      fail Refusal.label_in_use(bottle.label)
    }
  }
}

fn Lab.is_used(self, label: Name) -> Bool { @on_hand.has(label) or @retired.has(label) }
