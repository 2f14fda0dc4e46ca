// Compares the Lab with a plain model, which keeps one row for each bottle and uses none of the
// Lab's code. Time is counted in whole hours.
import codec
import ./bottles { Kind }

type Test = ecoli | nitrate
type Hours = Int where 0 <= it <= 4
type Rack = Int where 3 <= it <= 5
type Pick = Int where 0 <= it <= 3

type Step =
  | receive(Kind, Test, left: Hours)
  | receive_pair(Test, sample_left: Hours, blank_left: Hours)
  | receive_again(Pick)
  | dispatch(Test, Rack)
  | begin(Pick)
  | finish(Pick)
  | give_back(Pick)
  | clear(Pick)
  | drop(Pick)
  | pass_hour
  | set_aside
  | restart

type Status = waiting | out(batch: Int) | running(batch: Int) | run(batch: Int) | cleared

data Row {
  label: Text,
  kind: Kind,
  test: Test,
  expires: Int,
  status: Status = :waiting,
  is_broken: Bool = false,
}

type Trial { lab: Lab = Lab.new(), rows: List<Row> = [], batch_count: Int = 0, hour: Int = 0 }

// A nitrate bottle stands for one from an earlier build, whose holding time wasn't kept.
const holding_times: HoldingTimes = Map.of_pairs([("ecoli", 8h)])

fn moment(hour: Int) -> Moment { Moment.epoch() + 1h * hour }

fn Row.bottle(self) -> Bottle {
  Bottle {
    label: @label,
    kind: @kind,
    test: @test.name,
    expires: moment(@expires),
    is_broken: @is_broken,
  }
}

fn Row.is_lost(self, hour: Int) -> Bool { @is_broken or @expires <= hour }

fn Trial.receive(edit self, kind: Kind, test: Test, left: Hours) {
  row = Row { label: "L{@rows.size.zero_pad(4)}", kind, test, expires: @hour + left }
  @lab.receive([row.bottle()], holding_times)
  @rows.push(row)
}

// Returns the labels that a batch may take, in the order that it should take them.
fn Trial.in_line(self, kind: Kind, test: Test) -> List<Text> {
  var labels = List<Text>()
  for expires in @hour + 1..=@hour + 4 {
    for row in @rows {
      is_match = row.kind == kind and row.test == test and row.expires == expires
      if is_match and row.status is :waiting and not row.is_broken { labels.push(row.label) }
    }
  }

  labels
}

fn Trial.can_dispatch(self, test: Test) -> Bool {
  not @in_line(:sample, test).is_empty() and not @in_line(:blank, test).is_empty()
}

fn Trial.dispatch(edit self, test: Test, rack: Rack) {
  order = Order { test: test.name, rack, analyst: "ana" }
  if not @can_dispatch(test) {
    expect @lab.dispatch(order, moment(@hour)) fails :nothing_to_dispatch
    return
  }

  samples = @in_line(:sample, test)
  labels = [@in_line(:blank, test)[0]] + samples.first_items(rack - 2)
  @batch_count += 1
  for edit row in @rows {
    if labels.has(row.label) { row.status = :out(@batch_count) }
  }

  (number, batch) = @lab.dispatch(order, moment(@hour))
  expect Int(number) == @batch_count
  expect batch.positions().map(position => Text(position.bottle.label))
    == labels + [labels[labels.size - 1]]
}

// Moves the rows that have one status to another, and returns whether there were any.
fn Trial.move_rows(edit self, from: Status, to: Status) -> Bool {
  has_any = @rows.any(row => row.status == from)
  for edit row in @rows {
    if row.status == from { row.status = to }
  }

  has_any
}

// Returns the blank, and the sample that's duplicated.
fn controls_of(rack: [Row]) -> List<Row> {
  samples = rack.filter(row => row.kind is :sample).sorted_by(row => row.expires)
  rack.filter(row => row.kind is :blank) + samples.last_items(1)
}

fn is_too_late(rack: [Row], hour: Int) -> Bool {
  Kind.all.any(kind => rack.all(row => row.kind != kind or row.expires <= hour))
}

fn Trial.begin(edit self, batch: Int) {
  number = BatchNumber(batch)
  now = moment(@hour)
  rack = @rows.filter(row => row.status == :out(batch))
  if @rows.any(row => row.status == :running(batch)) {
    expect @lab.start_batch(number, "ana", now) fails :already_started(_)
  } else if rack.is_empty() {
    expect @lab.start_batch(number, "ana", now) fails :not_open(_)
  } else if controls_of(rack).any(row => row.is_broken) {
    expect @lab.start_batch(number, "ana", now) fails :lapsed(_, :breakage)
  } else if is_too_late(rack, @hour) {
    expect @lab.start_batch(number, "ana", now) fails :lapsed(_, :expiry)
  } else {
    expect @lab.start_batch(number, "ana", now).started == now
    for edit row in @rows {
      if rack.has(row) {
        row.status = if row.is_lost(@hour) { :waiting } else { :running(batch) }
      }
    }
  }
}

fn Trial.finish(edit self, batch: Int) {
  number = BatchNumber(batch)
  now = moment(@hour)
  rack = @rows.filter(row => row.status == :out(batch))
  if controls_of(rack).any(row => row.is_broken) {
    expect @lab.finish_run(number, "ana", now) fails :lapsed(_, :breakage)
  } else if not rack.is_empty() and is_too_late(rack, @hour) {
    expect @lab.finish_run(number, "ana", now) fails :lapsed(_, :expiry)
  } else if rack.any(row => row.is_broken) {
    expect @lab.finish_run(number, "ana", now) fails :not_started(_, :breakage)
  } else if rack.any(row => row.expires <= @hour) {
    expect @lab.finish_run(number, "ana", now) fails :not_started(_, :expiry)
  } else if @move_rows(:out(batch), :run(batch)) or @move_rows(:running(batch), :run(batch)) {
    @lab.finish_run(number, "ana", now)
  } else {
    expect @lab.finish_run(number, "ana", now) fails :not_open(_)
  }
}

fn Trial.give_back(edit self, batch: Int) {
  if @move_rows(:out(batch), :waiting) {
    _ = @lab.return_batch(BatchNumber(batch), "ana")
  } else if @rows.any(row => row.status == :running(batch)) {
    expect @lab.return_batch(BatchNumber(batch), "ana") fails :already_started(_)
  } else {
    expect @lab.return_batch(BatchNumber(batch), "ana") fails :not_open(_)
  }
}

fn Trial.clear(edit self, index: Int) {
  edit row = @rows.get(index) else return
  if row.status is :waiting and row.is_lost(@hour) {
    @lab.clear_bottle(row.label, moment(@hour))
    row.status = :cleared
  } else if row.status is :out(_) and row.is_lost(@hour) {
    expect @lab.clear_bottle(row.label, moment(@hour)) fails :still_in_batch(_, _)
  } else {
    expect @lab.clear_bottle(row.label, moment(@hour)) fails :not_lapsed(_)
  }
}

fn Trial.drop(edit self, index: Int) {
  now = moment(@hour)
  expect @lab.report_broken("Z1", now) fails :unknown_label(_)
  edit row = @rows.get(index) else return
  if row.status is :waiting | :out(_) and not row.is_lost(@hour) {
    @lab.report_broken(row.label, now)
    row.is_broken = true
  } else {
    expect @lab.report_broken(row.label, now) fails :too_late_to_report(_)
  }
}

fn Trial.run(edit self, step: Step) {
  match step {
    :receive(kind, test, left) => @receive(kind, test, left)
    :receive_pair(test, sample_left, blank_left) => {
      @receive(:sample, test, sample_left)
      @receive(:blank, test, blank_left)
    }
    :receive_again(index) => if @rows.get(index) is some(row) {
      expect @lab.receive([row.bottle()], holding_times) fails :label_in_use(_)
    }
    :dispatch(test, rack) => @dispatch(test, rack)
    :begin(batch) => @begin(batch)
    :finish(batch) => @finish(batch)
    :give_back(batch) => @give_back(batch)
    :clear(index) => @clear(index)
    :drop(index) => @drop(index)
    :pass_hour => @hour += 1
    :set_aside => {
      @lab.set_aside_lapsed(moment(@hour))
      expect not @lab.has_overdue(moment(@hour))
    }
    :restart => @lab = saved_and_loaded(@lab)
  }
}

fn saved_and_loaded(lab: Lab) -> Lab {
  var loaded = Lab.new()
  lab.each_row(row => {
    loaded.restore(bytes.try_decode<SavedRow>(bytes.encode(row)) else panic("a row reads back"))
  })

  loaded
}

fn labels_of(list: [Bottle]) -> List<Text> { list.map(bottle => Text(bottle.label)).sorted() }

fn Trial.labels_where(self, is_wanted: fn(Row) -> Bool) -> List<Text> {
  @rows.filter(row => is_wanted(row)).map(row => row.label)
}

fn Trial.compare(self) {
  expect saved_and_loaded(@lab) == @lab

  now = moment(@hour)
  expect labels_of(@lab.pending(now))
    == @labels_where(row => row.status is :waiting and not row.is_lost(@hour))
  expect labels_of(@lab.lapsed(now))
    == @labels_where(row => row.status is :waiting | :out(_) and row.is_lost(@hour))
  expect @lab.list_sizes(now) == ListSizes {
    pending: @lab.pending(now).size,
    lapsed: @lab.lapsed(now).size,
    batches: @lab.open_batches.size,
    on_hand: @rows.count(row => row.status is not :run(_) | :cleared),
  }

  for number in 1..=@batch_count {
    expect labels_of(@lab.open_batches.get(BatchNumber(number))?.held() else [])
      == @labels_where(row => row.status == :out(number) or row.status == :running(number))
    expect labels_of(@lab.runs.get(BatchNumber(number))?.batch.held() else [])
      == @labels_where(row => row.status == :run(number))
  }

  expect @lab.received_under.keys().map(label => Text(label)).sorted()
    == @labels_where(row => row.test is :ecoli and row.status is not :run(_) | :cleared)
  for row in @rows {
    expect @lab.retired.get(row.label) == match row.status {
      :run(number) => :run(BatchNumber(number))
      :cleared => :cleared(Box.of(row.bottle()))
      :waiting | :out(_) | :running(_) => none
    }
  }

  for test in Test.all {
    expect @lab.ready_tests(now).has(test.name) == @can_dispatch(test)
  }
}

test "the Lab agrees with a plain model" (steps: List<Step>) {
  var trial = Trial {}
  for step in steps {
    trial.run(step)
    trial.compare()
  }
}

// Random steps seldom finish a batch that skipped a sample.
test "the Lab agrees with a plain model when a skipped sample outlasts its batch, or doesn't" {
  var trial = Trial {}
  steps: [Step] = [
    :receive_pair(:ecoli, 1, 3),
    :receive(:sample, :ecoli, 1),
    :receive(:sample, :ecoli, 2),
    :dispatch(:ecoli, 5),
    :pass_hour,
    :finish(1),
    :begin(1),
    :clear(0),
    :pass_hour,
    :restart,
    :finish(1),
    :restart,
    :clear(2),
  ]
  for step in steps {
    trial.run(step)
    trial.compare()
  }
}

// Nor do they often break a bottle that's in a batch.
test "the Lab agrees with a plain model whichever bottle of a batch breaks" {
  var trial = Trial {}
  index = each(0..=3)
  steps: [Step] = [
    :receive_pair(:ecoli, 1, 3),
    :receive(:sample, :ecoli, 2),
    :receive(:sample, :ecoli, 2),
    :dispatch(:ecoli, 5),
    :drop(index),
    :drop(index),
    :clear(index),
    :finish(1),
    each(Step.restart, Step.pass_hour),
    each(Step.begin(1), Step.give_back(1)),
    :dispatch(:ecoli, 5),
    :drop(each(0, 3)),
    :finish(1),
    :set_aside,
    :clear(index),
    :drop(index),
  ]
  for step in steps {
    trial.run(step)
    trial.compare()
  }
}

// The Lab that `with_every_place` returns, as it was written by a build that saved it whole.
const whole_snapshot: [Str] = [
  "hFkOz2bn1R3xaEVMMDAwMIIgqSr6hFA7Nd5q4Q35wEQURWVjb2xpRUwwMDAwHABIJ60BwZZ1AUVMMDAwMYIgqSr6",
  "hFA7Nd5q4Q35wK5zRWVjb2xpRUwwMDAxHADsuoMCwZZ1AUVMMDAwNIIgqSr6hFA7Nd5q4Q35wEQUR25pdHJhdGVF",
  "TDAwMDQAwHwIRUwwMDA1giCpKvqEUDs13mrhDfnArnNHbml0cmF0ZUVMMDAwNRwAkE5aA8CD5mIBhLtjrnOar1LY",
  "g8kzrkA13gNDYW5hRWVjb2xphFA7Nd5q4Q35wK5zRWVjb2xpRUwwMDAxHADsuoMCoQRQOzXeauEN+cBEFEVlY29s",
  "aUVMMDAwMBwASCetAQACYkVMMDAwMkVMMDAwMw==",
]

fn with_every_place() -> Lab {
  var trial = Trial {}
  steps: [Step] = [
    :receive_pair(:ecoli, 2, 3),
    :dispatch(:ecoli, 3),
    :receive_pair(:ecoli, 1, 1),
    :dispatch(:ecoli, 3),
    :receive_pair(:nitrate, 0, 4),
    :set_aside,
  ]
  for step in steps { trial.run(step) }
  trial.lab.finish_unrecorded(BatchNumber(2), "ana")
  trial.lab
}

test "a snapshot is read back, whether it's in rows or whole" {
  lab = with_every_place()
  expect saved_and_loaded(lab) == lab

  saved = codec.from_base64(whole_snapshot.join("")) else panic("that's valid base64")
  var loaded = Lab.new()
  expect not loaded.restore_whole(saved[..saved.size - 1])
  expect not loaded.restore_whole(saved.replace("L0003", "L0005"))  // both retired and on hand
  expect loaded.restore_whole(saved)
  expect loaded == Lab { ..lab, received_under: Map() }  // That build kept no holding times.
}
