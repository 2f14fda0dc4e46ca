fn hour(count: Int) -> Moment { Moment.epoch() + 1h * count }

fn bottle(kind: Kind, label: Name, expires: Int, test: Name = "ecoli") -> Bottle {
  Bottle { label, kind, test, expires: hour(expires) }
}

fn formed(rack: RackSize, pending: [Bottle]) -> Batch? {
  form(Order { test: "ecoli", rack, analyst: "ana" }, pending, hour(10))
}

fn describe(batch: Batch?) -> Text {
  positions = batch?.positions() else return "none"
  positions.map(position => "{position.role.name} {position.bottle.label}").join(", ")
}

// Describes the batch that's formed at hour 10.
fn layout(rack: RackSize, pending: [Bottle]) -> Text { describe(formed(rack, pending)) }

test "the rack is filled with the bottles that expire soonest" {
  pending = [
    bottle(:sample, "late", 14),
    bottle(:blank, "B2", 13),
    bottle(:sample, "soon", 11),
    bottle(:blank, "B1", 12),
    bottle(:sample, "middle", 12),
  ]
  expect layout(3, pending) == "blank B1, sample soon, duplicate soon"
  expect layout(4, pending) == "blank B1, sample soon, sample middle, duplicate middle"
  expect layout(96, pending) == "blank B1, sample soon, sample middle, sample late, duplicate late"
}

test "samples that expire together go by label" {
  pending = [bottle(:blank, "B", 12), bottle(:sample, "S2", 11), bottle(:sample, "S1", 11)]
  expect layout(3, pending) == "blank B, sample S1, duplicate S1"
}

test "a batch needs a sample and a blank that fit the test and haven't lapsed" {
  expect layout(8, []) == "none"
  expect layout(8, [bottle(:sample, "S", 11)]) == "none"
  expect layout(8, [bottle(:blank, "B", 11)]) == "none"
  expect layout(8, [bottle(:blank, "B", 10), bottle(:sample, "S", 11)]) == "none"
  expect layout(8, [bottle(:blank, "B", 11), bottle(:sample, "S", 10)]) == "none"
  expect layout(8, [bottle(:blank, "B", 11, test: "nitrate"), bottle(:sample, "S", 11)]) == "none"
  expect layout(8, [bottle(:blank, "B", 11), bottle(:sample, "S", 11, test: "nitrate")]) == "none"
}

fn loaded_rack(blank_expires: Int) -> Batch {
  samples = [bottle(:sample, "S1", 11), bottle(:sample, "S2", 12), bottle(:sample, "S3", 12)]
  formed(8, samples + [bottle(:blank, "B", blank_expires)]) else panic("those make a batch")
}

test "a sample is skipped from the very moment that it lapses, and nothing moves" {
  batch = loaded_rack(blank_expires: 13)
  expect describe(batch.started_at(hour(11) - 1us))
    == "blank B, sample S1, sample S2, sample S3, duplicate S3"
  expect describe(batch.started_at(each(hour(11), hour(12) - 1us)))
    == "blank B, skip S1, sample S2, sample S3, duplicate S3"
}

test "a batch starts once, and only with its blank and a sample" {
  expect loaded_rack(blank_expires: 13).started_at(hour(12)) is none
  expect loaded_rack(blank_expires: 11).started_at(hour(11)) is none
  expect loaded_rack(blank_expires: 11).started_at(hour(11) - 1us) is some(batch)
    and batch.started_at(hour(10)) is none
}

test "an unstarted batch can only be done while nothing in it has lapsed" {
  batch = loaded_rack(blank_expires: 13)
  expect batch.as_run(hour(11) - 1us)?.started == hour(11) - 1us
  expect batch.as_run(hour(11)) is none
  expect batch.started_at(hour(11))?.as_run(hour(99))?.started == hour(11)
}

fn rack_with_broken(label: Name) -> Batch {
  var batch = loaded_rack(blank_expires: 13)
  batch.mark_broken(label)
  batch
}

test "a broken bottle is never put in a batch" {
  broken = [bottle(:blank, "B1", 11), bottle(:sample, "S1", 11)].map(whole => Bottle {
    ..whole,
    is_broken: true,
  })

  (blank, sample) = (bottle(:blank, "B2", 12), bottle(:sample, "S2", 12))
  expect layout(8, broken + [each(blank, sample)]) == "none"
  expect layout(8, broken + [blank, sample]) == "blank B2, sample S2, duplicate S2"
}

test "a sample that breaks in the rack is skipped at the start, and nothing moves" {
  batch = rack_with_broken("S2")
  expect describe(batch) == "blank B, sample S1, sample S2, sample S3, duplicate S3"
  expect describe(batch.started_at(hour(10)))
    == "blank B, sample S1, skip S2, sample S3, duplicate S3"
  expect describe(batch.started_at(hour(11)))
    == "blank B, skip S1, skip S2, sample S3, duplicate S3"
}

test "a batch can't start once its blank or its duplicated sample is broken" {
  expect rack_with_broken(each("B", "S3")).started_at(hour(10)) is none
}

test "an unstarted batch with a broken bottle can't be done, and expires when it would have" {
  batch = rack_with_broken(each("B", "S1", "S2", "S3"))
  expect batch.as_run(hour(10)) is none
  expect batch.expires() == hour(11)
}
