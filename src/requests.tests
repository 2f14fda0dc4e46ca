test "a rack has 3 to 2,000 positions" {
  for rack in [3, 2_000] {
    expect parse("next ecoli {rack} ana") is some(:next(order)) and order.rack == rack
  }

  expect parse("next ecoli {each("2", "2001", "-3", "3.0", "9".repeat(20))} ana") is none
}

test "a name is 1 to 64 letters, digits or - _ . /" {
  for name in ["a", "azAZ09-_./", "x".repeat(64)] {
    expect parse("clear {name}") is some(:change(:clear_bottle(label))) and label == name
  }

  expect parse("clear {each("x".repeat(65), "a,b", "a:b", "é", "a\u{1b}[2J")}") is none
}

test "a request with a word missing or left over isn't read" {
  request = each(
    "receive 1",
    "next ecoli 3 ana",
    "start 1 ana",
    "done 1 ana",
    "return 1 ana",
    "show 1",
    "broken E1",
    "clear E1",
    "trace E1",
    "lapsed",
  )
  expect parse(request) is not none
  expect parse("{request} 2") is none
  expect parse(if request.has(' ') { request.cut_last(' ').0 } else { "" }) is none
}

test "a batch number that's too large doesn't wrap round to another batch" {
  expect parse("done {each("9223372036854775809", "18446744073709551617")} ana") is none
}

test "a bottle needs a kind, a label, a test, and a real time with its zone" {
  expect parse_arrival("blank B1 ecoli 1970-01-01T02:00:00+01:00")
    == Arrival { kind: :blank, label: "B1", test: "ecoli", collected: Moment.epoch() + 1h }

  line = each(
    "duplicate E1 ecoli 2027-03-01T08:00:00Z",
    "sample E1 2027-03-01T08:00:00Z",
    "sample E1 ecoli 2027-03-01T08:00:00 -08:00",
    "sample E1 ecoli 2027-03-01T08:00:00Z -08:00",
    "sample E1 ecoli 2027-03-01",
    "sample E1 ecoli 2027-02-29T08:00:00Z",
    "sample E1 ecoli 0000-01-01T00:00:00+23:59",
  )
  expect parse_arrival(line) is none
}
