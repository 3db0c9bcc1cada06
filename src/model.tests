// A slow and plain model of a line of six stations, written from SPEC.md, NOTES.md and README.md.
// It calls none of the server's code, and decides a unit's work only when the unit reaches a
// station.
import ./plan { Operation }

// Tries every order and every station for the operations that are missing.
pub fn can_finish(had: [Text], first_station: Int, listed: [Operation]) -> Bool {
  for index, id in had {
    operation = listed.first_where(other => other.id == id) else return false
    if not operation.after.all(needed => had[..index].has(needed)) { return false }
  }

  missing = listed.filter(operation => not had.has(operation.id))
  for operation in missing {
    for station in first_station..=6 {
      if station != operation.station and not operation.catch_up_at.any(at => at == station) {
        continue
      }

      var more = copy had
      more.push(operation.id)
      if can_finish(more, station, listed) { return true }
    }
  }

  missing.is_empty()
}

// A step or a rework that a unit has been given.
pub data Work {
  operation: Text,
  version: Int,
  station: Int,
  is_catch_up: Bool,
  is_done: Bool = false,
  is_cancelled: Bool = false,
}

pub fn Work.is_left(self) -> Bool { not @is_done and not @is_cancelled }

pub data Piece {
  serial: Text,
  version: Int,
  station: Int = 0,
  steps: List<Work> = [],
  reworks: List<Work> = [],
  waived: List<Text> = [],
  is_scrapped: Bool = false,
  // Each operation that was required while it was on the line, with the latest version that did so.
  required: Map<Text, Int> = Map(),
  ahead: List<Text> = [],  // what its version has that it hasn't been given yet
}

pub fn Piece.work_left(self) -> List<Work> { (@steps + @reworks).filter(work => work.is_left()) }

pub fn Piece.is_finished(self) -> Bool {
  @station == 6 and @work_left().is_empty() and @owes().is_empty()
}

pub fn Piece.is_on_line(self) -> Bool { not @is_scrapped and not @is_finished() }
pub fn Piece.had(self) -> List<Text> { @steps.map(step => copy step.operation) }

// This is worked out afresh each time, where the server ends each debt as it's paid, and
// brings it back if its rework is cancelled.
pub fn Piece.owes(self) -> List<Text> {
  var owed = List<Text>()
  for id, version in @required {
    is_given = (@steps + @reworks).any(work => {
      work.operation == id and work.version >= version and not work.is_cancelled
    })

    is_coming = @ahead.has(id) and @version >= version
    if not is_given and not is_coming { owed.push(id) }
  }

  owed.sorted()
}

pub fn Piece.switch_to(edit self, version: Int, listed: [Operation]) {
  had = @had()
  @version = version
  @ahead = listed.filter(it => not had.has(it.id)).map(it => "{it.id}")
  @required.retain((id, _) => listed.any(it => it.id == id))
}

pub fn Piece.needs(self, version: Int) -> Bool {
  @is_on_line() and (@version == version or @work_left().any(work => work.version == version))
}

// The next station does all that it can of what the unit is missing.
pub fn Piece.move_on(edit self, listed: [Operation]) {
  @station += 1
  for operation in listed {
    is_catch_up = operation.catch_up_at.any(at => at == @station)
    had = @had()
    if (is_catch_up or operation.station == @station)
        and not had.has(operation.id)
        and operation.after.all(id => had.has(id)) {
      @ahead.retain(id => id != operation.id)
      @steps.push(Work {
        operation: operation.id,
        version: @version,
        station: @station,
        is_catch_up,
      })
    }
  }
}

// Whether any of the operation's prerequisites has an open rework, however far back it is.
fn Piece.must_wait(self, id: Str, listed: [Operation]) -> Bool {
  operation = listed.first_where(it => it.id == id) else panic("a unit follows its version")
  operation.after.any(needed => {
    @reworks.any(it => it.operation == needed and it.is_left()) or @must_wait(needed, listed)
  })
}

fn depends_on(id: Str, other: Str, listed: [Operation]) -> Bool {
  operation = listed.first_where(it => it.id == id) else panic("a unit follows its version")
  operation.after.any(needed => needed == other or depends_on(needed, other, listed))
}

// Whether the unit owes any of the operation's prerequisites, however far back it is.
pub fn Piece.owes_for(self, id: Str, listed: [Operation]) -> Bool {
  @owes().any(owed => depends_on(id, owed, listed))
}

// A release that has switched the unit orders rework of all that it owes or of none of it. Returns
// whether it ordered any.
pub fn Piece.rework_for_release(edit self, listed: [Operation]) -> Bool {
  owed = @owes()
  if owed.is_empty() or @reworks.size + owed.size > 100 { return false }
  for id in owed {
    if not @steps.any(step => step.operation == id and step.is_done) { return false }
    if @reworks.any(it => it.operation == id and it.is_left()) { return false }
    if @had().any(other => not owed.has(other) and depends_on(other, id, listed)) { return false }
  }

  for operation in @had().filter(id => owed.has(id)) {
    @reworks.push(Work { operation, version: @version, station: @station, is_catch_up: false })
  }

  true
}

// The indexes of the reworks, in the order that the unit first had their operations.
pub fn Piece.rework_order(self) -> List<Int> {
  var order = List<Int>()
  for step in @steps {
    for index, rework in @reworks {
      if rework.operation == step.operation { order.push(index) }
    }
  }

  order
}

// Each of the methods below returns the code of the server's refusal, or none if there isn't one.
pub fn Piece.scan(edit self, station: Int, listed: [Operation]) -> Text? {
  if @is_scrapped { return "scrapped" }
  if station == @station { return none }
  if station != @station + 1 or station > 6 { return "wrong_station" }
  if not @work_left().is_empty() { return "work_left" }
  if not @owes().is_empty() { return "held" }

  @move_on(listed)
  none
}

pub fn Piece.record_step(edit self, number: Int, listed: [Operation]) -> Text? {
  if @is_scrapped { return "scrapped" }
  step = @steps.get(number - 1) else return "not_issued"
  if step.is_done { return "already_recorded" }
  if @steps[..number - 1].any(earlier => not earlier.is_done) { return "out_of_turn" }
  if @must_wait(step.operation, listed) { return "rework_first" }
  if @owes_for(step.operation, listed) { return "held" }

  @steps[number - 1].is_done = true
  none
}

// `fixes` has each operation that the line has ever required, with the latest version that did so.
pub fn Piece.order_rework(edit self, operation: Str, fixes: Map<Text, Int>) -> Text? {
  if @is_scrapped { return "scrapped" }
  if not @steps.any(step => step.operation == operation and step.is_done) { return "not_done" }
  if @reworks.any(it => it.operation == operation and it.is_left()) { return "already_ordered" }

  version = if fixes.get(operation) is some(fix) and fix > @version { fix } else { @version }
  @reworks.push(Work { operation, version, station: @station, is_catch_up: false })
  none
}

pub fn Piece.record_rework(edit self, number: Int, listed: [Operation]) -> Text? {
  if @is_scrapped { return "scrapped" }
  rework = @reworks.get(number - 1) else return "not_ordered"
  if rework.is_done { return "already_recorded" }
  if rework.is_cancelled { return "already_cancelled" }
  if @must_wait(rework.operation, listed) { return "rework_first" }
  if @owes_for(rework.operation, listed) { return "held" }

  @reworks[number - 1].is_done = true
  none
}

pub fn Piece.cancel_rework(edit self, number: Int) -> Text? {
  if @is_scrapped { return "scrapped" }
  rework = @reworks.get(number - 1) else return "not_ordered"
  if rework.is_done { return "already_recorded" }
  if rework.is_cancelled { return "already_cancelled" }

  @reworks[number - 1].is_cancelled = true
  none
}

pub fn Piece.waive(edit self, operation: Str) -> Text? {
  if @is_scrapped { return "scrapped" }
  if not @owes().has(operation) { return "not_owed" }

  @required.retain((id, _) => id != operation)
  @waived.push(operation)
  none
}

pub fn Piece.scrap(edit self) -> Text? {
  if @is_scrapped { return "scrapped" }

  @is_scrapped = true
  none
}
