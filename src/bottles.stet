// A bottle of seawater, and whether it can still be tested.
import bytes { Bytes }

const max_name_size = 64

// A bottle's label, or the name of a test or an analyst. It's always one word of a line.
pub type Name = Text where is_name(it), "has to be 1 to 64 letters, digits or any of - _ . /"

fn is_name(text: Str) -> Bool {
  1 <= text.size <= max_name_size
    and text.bytes.all(byte => byte is 'a'..='z' | 'A'..='Z' | '0'..='9' | '-' | '_' | '.' | '/')
}

pub type Kind = sample | blank

pub data Bottle { label: Name, kind: Kind, test: Name, expires: Moment, is_broken: Bool = false }
pub Bottle is Bytes

pub fn has_lapsed(expires: Moment, now: Moment) -> Bool { now >= expires }

pub fn Bottle.has_lapsed(self, now: Moment) -> Bool { has_lapsed(@expires, now) }

// A spoiled bottle can't be tested, and has to be collected again.
pub fn Bottle.is_spoiled(self, now: Moment) -> Bool {
  claim result == (@is_broken or @expires <= now)

  @is_broken or @has_lapsed(now)
}

pub spec fn Bottle.is_good(self, now: Moment) -> Bool { now < @expires and not @is_broken }

// The bottle as it is once `label` has been reported broken.
pub spec fn Bottle.after_report(self, label: Name) -> Bottle {
  if @label == label { Bottle { ..self, is_broken: true } } else { self }
}

// The order in which bottles are used.
pub spec fn goes_before(one: Bottle, other: Bottle) -> Bool {
  one.expires < other.expires or (one.expires == other.expires and one.label[..] < other.label[..])
}

pub spec fn has_no_label_twice(list: [Bottle]) -> Bool {
  every later in 0..list.size {
    every earlier in 0..later { list[earlier].label != list[later].label }
  }
}

// Returns the bottles with the one that expires soonest first. Ties go by label.
pub fn by_expiry(bottles: [Bottle]) -> List<Bottle> {
  claim is_permutation(result, bottles)
  claim if has_no_label_twice(bottles) {
    every at in 1..result.size { goes_before(result[at - 1], result[at]) }
  }

  bottles.sorted_by(bottle => (bottle.expires, bottle.label[..]))
}
