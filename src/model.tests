// Compares the whole server with a plain model, which uses none of its code. This covers what the
// proofs leave out: the requests, the replies, the lines of analysts, and restarts.
import time
import server/scenarios { close, move_clock, power_loss, send_sigterm, start }
import ./scene { ask, deliver, delivery, hear, send, state_in, text_of, time_given, with_server }

with scenarios

table Test | holding_hours: Int {
  ecoli    | 8
  nitrate  | 48
}

type Kind = sample | blank
type Hours = Int where 0 <= it <= 3
type Rack = Int where 3 <= it <= 5
type Pick = Int where 0 <= it <= 3

type Action =
  | deliver(Test, Kind, left: Hours)
  | deliver_cooler(Test, sample_left: Hours, other_left: Hours, blank_left: Hours)
  | ask(Test, Rack)
  | leave(Pick)
  | begin(Pick)
  | finish(Pick)
  | give_back(Pick)
  | drop(Pick)
  | clear(Pick)
  | pass_hour
  | restart(is_clean: Bool)

type Actions = List<Action> where it.size <= 24

type Status = waiting | out(batch: Int) | run(batch: Int) | cleared

data Row {
  label: Text,
  kind: Kind,
  test: Test,
  expires: Int,
  status: Status = :waiting,
  is_broken: Bool = false,
}

data Analyst { name: Text, test: Test, rack: Rack }

type Model {
  rows: List<Row> = [],
  line: List<Analyst> = [],               // in the order that they arrived
  served: List<Analyst> = [],             // who got each batch
  started: Map<Int, List<Text>> = Map(),  // each started batch's lines
  analyst_count: Int = 0,
  hour: Int = 0,
}

// Time is counted in whole hours from 08:30. The scene starts at 09:00, so the seconds that its
// requests take never decide whether a bottle has lapsed.
fn timestamp(hour: Int) -> Text {
  start = time.parse("2027-03-01T08:30:00Z") else panic("that's a valid time")
  text_of(start + 1h * hour)
}

fn reply_of(lines: [Text]) -> List<Text> { [Text("OK {lines.size}")] + lines }

fn Model.deadline(self, expires: Int) -> Text {
  "{if expires > @hour { "expires" } else { "lapsed" }} {timestamp(expires)}"
}

fn Model.condition(self, row: Row) -> Text {
  if row.is_broken { "broken {timestamp(row.expires)}" } else { @deadline(row.expires) }
}

fn Row.is_lost(self, hour: Int) -> Bool { @is_broken or @expires <= hour }

// Returns the wanted rows, soonest first.
fn Model.rows_where(self, is_wanted: fn(Row) -> Bool) -> List<Row> {
  @rows.filter(row => is_wanted(row)).sorted_by(row => (row.expires, row.label[..]))
}

fn Model.listing(self, is_wanted: fn(Row) -> Bool) -> List<Text> {
  reply_of(@rows_where(row => is_wanted(row)).map(row => {
    "{row.kind.name} {row.label} {row.test.name} {@condition(row)}"
  }))
}

fn Model.open_batches(self) -> List<Int> {
  List
    .filled_by(@served.size, at => at + 1)
    .filter(number => @rows.any(row => row.status == :out(number)))
}

fn Model.batch_lines(self, number: Int) -> List<Text> {
  if @started.get(number) is some(lines) { return lines }
  rows = @rows_where(row => row.status == :out(number))
  samples = rows.filter(row => row.kind is :sample)
  rack = rows.filter(row => row.kind is :blank) + samples + samples.last_items(1)
  analyst = @served[number - 1]

  var lines: List<Text> = [
    "batch {number} {analyst.test.name} {analyst.name} {@deadline(rows[0].expires)}",
  ]
  for at, row in rack {
    role = if at == rack.size - 1 { "duplicate" } else { row.kind.name }
    lines.push("{at + 1} {role} {row.label} {@condition(row)}")
  }

  lines
}

// The labels count down, so that their order isn't the order of arrival.
fn Model.deliver(edit self, test: Test, bottles: [(Kind, Hours)]) {
  var labels = List<Text>(), lines = List<Text>()
  for (kind, left) in bottles {
    row = Row { label: "L{999 - @rows.size}", kind, test, expires: @hour + left }
    collected = timestamp(row.expires - test.holding_hours)
    lines.push("{kind.name} {row.label} {test.name} {collected}")
    labels.push(row.label)
    @rows.push(row)
  }

  expect ask(delivery(lines)) == @listing(row => labels.has(row.label))
}

// Picks one of the batches that are out, and has a stranger try `verb` on it. Returns its number,
// and the request that its own analyst would send.
fn Model.pick_batch(self, pick: Pick, verb: Str) -> (Int, Text)? {
  open = @open_batches()
  if open.is_empty() { return none }
  number = open[pick % open.size]
  expect ask("{verb} {number} stranger")
    == ["ERR not_yours batch {number} is out with another analyst"]
  (number, "{verb} {number} {@served[number - 1].name}")
}

fn is_broken_control(line: Str) -> Bool {
  line.words().list() is [_, "blank" | "duplicate", _, "broken", _]
}

// Returns what both `start` and `done` say of an unstarted batch that has to be returned.
fn Model.why_return(self, number: Int) -> Text? {
  in_time = @rows_where(row => row.status == :out(number) and row.expires > @hour)
  if @batch_lines(number).any(line => is_broken_control(line)) {
    "ERR lapsed the blank or the duplicated sample of batch {number} is broken, so return it"
  } else if Kind.all.any(kind => not in_time.any(row => row.kind == kind)) {
    "ERR lapsed the blank or every sample of batch {number} has lapsed, so return it"
  } else {
    none
  }
}

fn Model.begin(edit self, pick: Pick) {
  (number, text) = @pick_batch(pick, "start") else return
  sent = Clock.now()
  reply = ask(text)
  if @started.has(number) {
    expect reply == ["ERR started batch {number} has already started"]
  } else if @why_return(number) is some(line) {
    expect reply == [line]
  } else {
    @record_start(number, time_given(reply[1], sent))
    expect reply == reply_of(@batch_lines(number))
  }
}

fn Model.record_start(edit self, number: Int, at: Str) {
  var lines = @batch_lines(number).map(line => {
    if line.contains(" expires ") { line } else { line.replace(" sample ", " skip ") }
  })

  analyst = @served[number - 1]
  lines[0] = "batch {number} {analyst.test.name} {analyst.name} started {at}"
  @started[number] = lines
  for edit row in @rows {
    if row.status == :out(number) and row.is_lost(@hour) { row.status = :waiting }
  }
}

fn Model.finish(edit self, pick: Pick) {
  (number, text) = @pick_batch(pick, "done") else return
  rows = @rows_where(row => row.status == :out(number))
  if rows.any(row => @is_on_lapsed_list(row)) {
    reason = if rows.any(row => row.is_broken) { "is broken" } else { "has lapsed" }
    line = @why_return(number)
      else "ERR not_started a bottle in batch {number} {reason}, so start it or return it"
    expect ask(text) == [line]
    return
  }

  sent = Clock.now()
  expect ask(text) == ["OK 0"]
  done = time_given(ask("trace {rows[0].label}")[2], sent)
  if not @started.has(number) { @record_start(number, done) }
  @started[number][0].add(" done {done}")
  @close_batch(number, text, :run(number))
}

fn Model.give_back(edit self, pick: Pick) {
  (number, text) = @pick_batch(pick, "return") else return
  if @started.has(number) {
    expect ask(text) == ["ERR started batch {number} has already started"]
    return
  }

  expect ask(text) == @listing(row => row.status == :out(number))
  @close_batch(number, text, :waiting)
}

// `text` is the request that has just closed the batch, which mustn't work twice.
fn Model.close_batch(edit self, number: Int, text: Str, status: Status) {
  expect ask(text) == ["ERR not_open batch {number} isn't out with an analyst"]
  for edit row in @rows {
    if row.status == :out(number) { row.status = status }
  }
}

fn Model.drop(edit self, pick: Pick) {
  row = @rows.get(pick) else return
  reply = ask("broken {row.label}")
  if state_in(@trace_lines(row)[0]) is "pending" | "out" {
    expect reply == ["OK 0"]
    @rows[pick].is_broken = true
  } else {
    expect reply == ["ERR too_late {row.label} isn't pending or out"]
  }
}

fn Model.clear(edit self, pick: Pick) {
  edit row = @rows.get(pick) else return
  reply = ask("clear {row.label}")
  if row.status is :waiting and row.is_lost(@hour) {
    expect reply == ["OK 0"]
    row.status = :cleared
  } else if row.status is :out(number) and row.is_lost(@hour) and not @started.has(number) {
    expect reply == [
      "ERR in_batch {row.label} is in batch {number}, which has to be started or returned first",
    ]
  } else {
    expect reply == ["ERR not_lapsed {row.label} isn't on the re-collection report"]
  }
}

// Returns what a new analyst was sent straight away.
fn Model.act(edit self, action: Action) -> List<Text> {
  match action {
    :deliver(test, kind, left) => @deliver(test, [(kind, left)])
    :deliver_cooler(test, sample_left, other_left, blank_left) =>
      @deliver(test, [(:sample, sample_left), (:sample, other_left), (:blank, blank_left)])
    :ask(test, rack) => {
      @analyst_count += 1
      name = "analyst-{@analyst_count}"
      @line.push(Analyst { name, test, rack })
      return send(name, "next {test.name} {rack} {name}")
    }
    :leave(pick) => if not @line.is_empty() { close(@line.remove(pick % @line.size).name) }
    :begin(pick) => @begin(pick)
    :finish(pick) => @finish(pick)
    :give_back(pick) => @give_back(pick)
    :drop(pick) => @drop(pick)
    :clear(pick) => @clear(pick)
    :pass_hour => {
      move_clock(1h)
      @hour += 1
    }
    :restart(is_clean) => {
      if is_clean { send_sigterm() } else { power_loss() }
      start([])
      @line.clear()
    }
  }

  []
}

// Returns the lines of the batch that an analyst should be sent now, if there is one.
fn Model.serve(edit self, analyst: Analyst) -> List<Text>? {
  usable = @rows_where(
    row => row.status is :waiting and row.test == analyst.test and not row.is_lost(@hour)
  )
  blank = try usable.first_where(row => row.kind is :blank)
  samples = usable.filter(row => row.kind is :sample)
  if samples.is_empty() { return none }

  @served.push(analyst)
  for edit row in @rows {
    if row == blank or samples.first_items(analyst.rack - 2).has(row) {
      row.status = :out(@served.size)
    }
  }

  @batch_lines(@served.size)
}

fn Model.compare_line(edit self, sent_to_newcomer: [Text]) {
  for analyst in replace(edit @line, []) {
    is_served_at_once = analyst.name == "analyst-{@analyst_count}" and sent_to_newcomer.size > 0
    heard = if is_served_at_once { copy sent_to_newcomer } else { hear(analyst.name) }
    if @serve(analyst) is some(lines) {
      expect heard == reply_of(lines)
    } else {
      expect heard == []
      @line.push(analyst)
    }
  }
}

fn Model.is_on_lapsed_list(self, row: Row) -> Bool {
  row.is_lost(@hour)
    and (row.status is :waiting or (row.status is :out(number) and not @started.has(number)))
}

fn Model.compare_lists(self) {
  expect ask("pending") == @listing(row => row.status is :waiting and not row.is_lost(@hour))
  expect ask("lapsed") == @listing(row => @is_on_lapsed_list(row))
  expect ask("batches") == reply_of(@open_batches().map(number => @batch_lines(number)[0]))
  for number in @open_batches() {
    expect ask("show {number}") == reply_of(@batch_lines(number))
  }
}

fn Model.trace_lines(self, row: Row) -> List<Text> {
  (state, batch): (Str, List<Text>) = match row.status {
    _ if @is_on_lapsed_list(row) => (if row.is_broken { "broken" } else { "lapsed" }, [])
    :waiting => ("pending", [])
    :cleared => ("cleared", [])
    :out(number) => (if @started.has(number) { "started" } else { "out" }, @batch_lines(number))
    :run(number) => ("run", @batch_lines(number))
  }

  first = "{row.kind.name} {row.label} {row.test.name} {state} deadline {timestamp(row.expires)}"
  [first] + batch
}

// These go in one write, since there are many.
fn Model.compare_traces(self) {
  requests = @rows.map(row => "trace {row.label}\n").join("")
  expect ask("{requests}trace L0")
    == @rows.flat_map(row => reply_of(@trace_lines(row)))
      + ["ERR unknown_label the lab never received L0"]
}

fn compare(actions: [Action]) {
  with_server(() => {
    var model = Model {}
    for action in actions {
      sent = model.act(action)
      model.compare_line(sent)
      model.compare_lists()
      model.compare_traces()
    }
  })
}

test "the server agrees with a plain model" (actions: Actions) {
  set_time_limit(120s)
  compare(actions)
}

// Random actions seldom keep this many analysts waiting, or this many batches out.
test "the server agrees with a plain model on a busy day" {
  compare([
    :ask(:ecoli, 3),
    :ask(:nitrate, 5),
    :ask(:ecoli, 5),
    :ask(:ecoli, 4),
    :ask(:ecoli, 3),
    :leave(2),
    :deliver_cooler(:nitrate, 3, 1, 2),
    :deliver_cooler(:ecoli, 2, 2, 1),
    :deliver_cooler(:ecoli, 0, 3, 3),
    :give_back(1),
    :deliver_cooler(:ecoli, 1, 3, 2),
    :ask(:ecoli, 3),
    :finish(1),
    :restart(false),
    :pass_hour,
    :ask(:nitrate, 4),
    :give_back(0),
    :clear(1),
    :restart(true),
    :give_back(0),
  ])
}

// Nor do they often start a batch in which only some of the samples have lapsed.
test "the server agrees with a plain model on a slow bench" {
  compare([
    :deliver_cooler(:ecoli, 1, 2, 3),
    :ask(:ecoli, 4),
    :deliver_cooler(:nitrate, 2, 3, 1),
    :ask(:nitrate, 5),
    :deliver_cooler(:ecoli, 1, 1, 3),
    :ask(:ecoli, 5),
    :pass_hour,
    :clear(0),
    :finish(0),
    :finish(1),
    :begin(2),
    :begin(1),
    :begin(0),
    :restart(false),
    :begin(0),
    :give_back(0),
    :clear(0),
    :pass_hour,
    :restart(true),
    :finish(1),
    :finish(0),
    :give_back(0),
    :restart(true),
  ])
}

// Nor do they often break a bottle that's in a batch. This breaks each of the four in turn.
test "the server agrees with a plain model on a clumsy day" {
  pick = each(0..=3)
  compare([
    :deliver(:ecoli, :sample, 2),
    :deliver_cooler(:ecoli, 1, 3, 3),
    :ask(:ecoli, 5),
    :ask(:ecoli, 5),
    :drop(pick),
    :drop(pick),
    :clear(pick),
    :finish(0),
    each(Action.restart(false), Action.restart(true), Action.pass_hour),
    :begin(0),
    :drop(1),
    :give_back(0),
    :deliver(:ecoli, :blank, 3),
    :clear(pick),
    :finish(0),
    :restart(true),
    :drop(0),
  ])
}
