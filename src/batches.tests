fn hour(count: Int) -> Moment { Moment.epoch() + 1h * count }

fn bottle(kind: Kind, label: Name, expires: Int, test: Name = "ecoli") -> Bottle {
  Bottle { label, kind, test, expires: hour(expires) }
}

// Describes the batch that's formed at hour 10.
fn layout(rack: RackSize, pending: [Bottle]) -> Text {
  batch = form(Order { test: "ecoli", rack, analyst: "ana" }, pending, hour(10)) else return "none"
  batch.positions().map(position => "{position.role.name} {position.bottle.label}").join(", ")
}

test "the rack is filled with the bottles that expire soonest" {
  pending = [
    bottle(:sample, "late", 14),
    bottle(:blank, "B2", 13),
    bottle(:sample, "soon", 11),
    bottle(:blank, "B1", 12),
    bottle(:sample, "middle", 12),
  ]
  expect layout(3, pending) == "blank B1, sample soon, duplicate soon"
  expect layout(4, pending) == "blank B1, sample soon, sample middle, duplicate middle"
  expect layout(96, pending) == "blank B1, sample soon, sample middle, sample late, duplicate late"
}

test "samples that expire together go by label" {
  pending = [bottle(:blank, "B", 12), bottle(:sample, "S2", 11), bottle(:sample, "S1", 11)]
  expect layout(3, pending) == "blank B, sample S1, duplicate S1"
}

test "a batch needs a sample and a blank that fit the test and haven't lapsed" {
  expect layout(8, []) == "none"
  expect layout(8, [bottle(:sample, "S", 11)]) == "none"
  expect layout(8, [bottle(:blank, "B", 11)]) == "none"
  expect layout(8, [bottle(:blank, "B", 10), bottle(:sample, "S", 11)]) == "none"
  expect layout(8, [bottle(:blank, "B", 11), bottle(:sample, "S", 10)]) == "none"
  expect layout(8, [bottle(:blank, "B", 11, test: "nitrate"), bottle(:sample, "S", 11)]) == "none"
  expect layout(8, [bottle(:blank, "B", 11), bottle(:sample, "S", 11, test: "nitrate")]) == "none"
}
