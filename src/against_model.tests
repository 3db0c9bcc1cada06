// Runs two lines at random, and compares the server's replies with the model's.
import json
import random
import server/scenarios { kill, start }
import ./model { Piece, Work, can_finish }
import ./plan { Operation }
import ./samples { random_operations }
import ./scenes {
  Crew, add_line, cancel, draft_path, hire_crew, open_line, outcome, preview_draft, record,
  release_draft, rework, rows, scan_at, scrap_unit, start_unit, unit_record, waive, with_server,
}
import ./unit_views

data ModelLine {
  crew: Crew,
  versions: List<List<Operation>> = [],
  pieces: List<Piece> = [],
  requires_fixes: Bool = false,
  fixes: Map<Text, Int> = Map(),
}

// No two lines or versions word an operation alike.
fn wording(line: Str, version: Int, id: Str) -> Text { "Fit the {id}, as in {line} {version}." }

// The `outcome` that the model expects of a request, given its status on success.
fn modelled(status: Int, refusal: Text?) -> Text {
  if refusal is some(code) { "409 {code}" } else { "{status}" }
}

fn ModelLine.release(edit self, edit rng: random.Rng) {
  // Often only the wording changes, so that units far down the line switch too.
  var listed = if @versions.last() is some(last) and rng.below(3) == 0 {
    copy last
  } else {
    random_operations(edit rng)
  }

  if listed.is_empty() { listed.push(samples.operation("base", 1)) }

  number = @versions.size + 1
  for edit operation in listed {
    operation.instruction = wording(@crew.line, number, operation.id)
  }

  var required = List<Text>()
  if @requires_fixes {
    for operation in listed {
      if rng.below(3) == 0 { required.push(operation.id) }
    }
  }

  path = draft_path(@crew, number - 1, listed, required)
  preview = preview_draft(@crew, path)
  impact = release_draft(@crew, path)
  expect impact.body == preview.body and impact.int_at("version") == number

  var switches = List<Text>(), catches_up = List<Text>(), stays = List<Text>()
  found = List.filled_by(@pieces.size, index => index).filter(index => @pieces[index].is_on_line())
  for index in found {
    edit piece = @pieces[index]
    if not can_finish(piece.had(), piece.station + 1, listed) {
      stays.push("{piece.serial} {piece.station} {piece.version}")
      continue
    }

    piece.switch_to(number, listed)
    catch_ups = catch_ups_ahead(piece, listed)
    if catch_ups.is_empty() {
      switches.push("{piece.serial} {piece.station}")
    } else {
      expect rows(impact, "catches_up.{catches_up.size}.catch_ups", ["operation", "station"])
        == catch_ups
      catches_up.push("{piece.serial} {piece.station}")
    }
  }

  expect rows(impact, "switches", ["serial", "station"]) == switches
  expect rows(impact, "catches_up", ["serial", "station"]) == catches_up
  expect rows(impact, "stays", ["serial", "station", "version"]) == stays
  @versions.push(listed)
  for operation in required { @fixes[operation] = number }

  var reworked = List<Text>(), held = List<Text>()
  for index in found {
    edit piece = @pieces[index]
    for operation in required { piece.required[operation] = number }
    row = "{piece.serial} {as_row(piece.owes())}"
    if piece.version == number and piece.rework_for_release(listed) { reworked.push(row) }
    if not piece.owes().is_empty() { held.push(row) }
  }

  expect rows(impact, "reworked", ["serial", "operations"]) == reworked
  expect rows(impact, "held", ["serial", "operations"]) == held
}

// A list of ids, as `rows` shows it.
fn as_row(ids: [Text]) -> Text { "[" + ids.join(",") + "]" }

fn catch_ups_ahead(piece: Piece, listed: [Operation]) -> List<Text> {
  var finished = copy piece
  while finished.station < 6 { finished.move_on(listed) }
  finished.steps[piece.steps.size..]
    .filter(step => step.is_catch_up)
    .map(step => "{step.operation} {step.station}")
}

fn ModelLine.start_unit(edit self) {
  serial = "{@crew.line}-{@pieces.size.zero_pad(3)}"
  expect start_unit(@crew, serial).status() == 201
  var piece = Piece { serial, version: 0 }
  piece.switch_to(@versions.size, @versions[@versions.size - 1])
  @pieces.push(piece)
}

fn ModelLine.scan(edit self, index: Int, station: Int) {
  edit piece = @pieces[index]
  reply = scan_at(@crew, piece.serial, station)
  refusal = piece.scan(station, @versions[piece.version - 1])
  expect outcome(reply) == modelled(200, refusal)
  if refusal is not none { return }

  expect reply.json_at("owes") == json.encode(piece.owes())

  fields: [Str] = ["number", "operation", "version", "instruction"]
  expect rows(reply, "steps", fields)
    == to_do(@crew.line, piece.steps, List.filled_by(piece.steps.size, at => at))
  expect rows(reply, "reworks", fields) == to_do(@crew.line, piece.reworks, piece.rework_order())
  expect rows(reply, "steps", ["is_catch_up"])
    == piece.steps.filter(step => not step.is_done).map(step => "{step.is_catch_up}")
}

fn to_do(line: Str, given: [Work], order: [Int]) -> List<Text> {
  var left = List<Text>()
  for index in order {
    work = given[index]
    if not work.is_left() { continue }
    left.push(
      "{index + 1} {work.operation} {work.version} {wording(line, work.version, work.operation)}"
    )
  }

  left
}

// The number of the work that's due, or now and then any number.
fn pick_number(given: [Work], edit rng: random.Rng) -> Int {
  if given.find_where(work => work.is_left()) is some(due) and rng.below(5) > 0 {
    due + 1
  } else {
    rng.below(given.size + 2)
  }
}

fn ModelLine.record_step(edit self, index: Int, number: Int) -> Text {
  edit piece = @pieces[index]
  recorded = record(@crew, piece.serial, "steps", number)
  expect recorded == modelled(204, piece.record_step(number, @versions[piece.version - 1]))
  recorded
}

fn ModelLine.record_rework(edit self, index: Int, number: Int) -> Text {
  edit piece = @pieces[index]
  recorded = record(@crew, piece.serial, "reworks", number)
  expect recorded == modelled(204, piece.record_rework(number, @versions[piece.version - 1]))
  recorded
}

fn ModelLine.order_rework(edit self, index: Int, edit rng: random.Rng) {
  edit piece = @pieces[index]
  had = piece.had()
  operation = rng.choice(had) else "base"
  ordered = outcome(rework(@crew, piece.serial, operation))
  expect ordered == modelled(201, piece.order_rework(operation, @fixes))
}

fn ModelLine.cancel_rework(edit self, index: Int, edit rng: random.Rng) {
  edit piece = @pieces[index]
  number = pick_number(piece.reworks, edit rng)
  expect cancel(@crew, piece.serial, number) == modelled(204, piece.cancel_rework(number))
}

// Waives something that the unit owes, or else tries to waive its base.
fn ModelLine.waive(edit self, index: Int, edit rng: random.Rng) {
  edit piece = @pieces[index]
  owed = piece.owes()
  operation = rng.choice(owed) else "base"
  expect outcome(waive(@crew, piece.serial, operation)) == modelled(201, piece.waive(operation))
}

fn ModelLine.scrap(edit self, index: Int) {
  edit piece = @pieces[index]
  expect scrap_unit(@crew, piece.serial) == modelled(204, piece.scrap())
}

fn ModelLine.work_on(edit self, index: Int, edit rng: random.Rng) {
  station = @pieces[index].station
  match rng.below(63) {
    0..=21 => @scan(index, station + 1)
    22..=27 => @scan(index, max(station, 1))
    28..=29 => @scan(index, 1 + rng.below(7))
    30..=45 => _ = @record_step(index, pick_number(@pieces[index].steps, edit rng))
    46..=50 => @order_rework(index, edit rng)
    51..=58 => _ = @record_rework(index, pick_number(@pieces[index].reworks, edit rng))
    59..=61 => @cancel_rework(index, edit rng)
    else => @scrap(index)
  }
}

fn expect_record(crew: Crew, piece: Piece) {
  reply = unit_record(crew, piece.serial)
  view = json.decode<unit_views.UnitView>(reply.body)
  expect (view.version, view.station, view.owes) == (piece.version, piece.station, piece.owes())
  expect (view.is_finished, view.scrapped is not none) == (piece.is_finished(), piece.is_scrapped)
  expect piece.steps == view.steps.filter(step => step.station <= piece.station).map(step => Work {
    operation: step.operation,
    version: step.version,
    station: step.station,
    is_catch_up: step.is_catch_up,
    is_done: step.done is not none,
  })

  expect view.reworks.map(it => (copy it.operation, it.done is not none, it.cancelled is not none))
    == piece.reworks.map(it => (copy it.operation, it.is_done, it.is_cancelled))
  expect rows(reply, "reworks", ["version"]) == piece.reworks.map(it => "{it.version}")
  expect view.waivers.map(it => copy it.operation) == piece.waived
}

fn ModelLine.expect_units(self) {
  expect rows(@crew.engineer.get("/lines/{@crew.line}/units"), "units", [
    "serial", "station", "version", "owes",
  ])
    == @pieces
      .filter(it => it.is_on_line())
      .map(it => "{it.serial} {it.station} {it.version} {as_row(it.owes())}")
}

fn ModelLine.expect_needs(self) {
  needs = List.filled_by(
    @versions.size,
    index => "{index + 1} {@pieces.count(piece => piece.needs(index + 1))}",
  )
  listed = @crew.operator.get("/lines/{@crew.line}/versions?limit=200")
  expect rows(listed, "items", ["version", "units_needing"]) == needs.reversed()
}

test "the server agrees with a plain model of two lines" (seed: u64) with scenarios {
  set_time_limit(120s)
  with_server(() => {
    crew = hire_crew()

    // One name begins with the other, so that a lookup by prefix would mix them up.
    var lines = ["pump", "pumps"].map(name => ModelLine { crew: add_line(crew, name) })
    var rng = random.new(seed)
    for edit line in lines { line.release(edit rng) }

    for turn in 1..=300 {
      edit line = lines[rng.below(2)]
      if line.pieces.count(piece => piece.is_on_line()) < 2 {
        line.start_unit()
      } else if rng.below(12) == 0 {
        line.release(edit rng)
        for piece in line.pieces { expect_record(crew, piece) }
      } else {
        index = rng.below(line.pieces.size)
        line.work_on(index, edit rng)
        expect_record(crew, line.pieces[index])
      }

      line.expect_needs()
      if turn % 100 == 0 {
        for it in lines { it.expect_units() }
        kill()
        start([])
      }
    }
  })
}

// Records the first thing that a scan lists, which has to work unless the unit owes something
// that it depends on. If there's nothing, the unit moves on.
fn ModelLine.follow_scan(edit self, index: Int) {
  station = max(@pieces[index].station, 1)
  @scan(index, station)
  listed = scan_at(@crew, @pieces[index].serial, station)
  if listed.int_at("reworks.size") > 0 {
    expected = @outcome_of_first(index, listed.text_at("reworks.0.operation"))
    expect @record_rework(index, listed.int_at("reworks.0.number")) == expected
  } else if listed.int_at("steps.size") > 0 {
    expected = @outcome_of_first(index, listed.text_at("steps.0.operation"))
    expect @record_step(index, listed.int_at("steps.0.number")) == expected
  } else {
    @scan(index, station + 1)
  }
}

fn ModelLine.outcome_of_first(self, index: Int, id: Str) -> Text {
  piece = @pieces[index]
  if piece.owes_for(id, @versions[piece.version - 1]) { "409 held" } else { "204" }
}

// The run above seldom has several reworks open on one unit.
test "however reworks pile up, they're done in order and the first listed needn't wait" (seed: u64)
    with scenarios {
  set_time_limit(120s)
  with_server(() => {
    crew = open_line()
    var rng = random.new(seed), line = ModelLine { crew }
    for index in 0..3 {
      line.release(edit rng)
      line.start_unit()
      for _ in 0..25 {
        if rng.below(3) == 0 {
          for _ in 0..4 { line.order_rework(index, edit rng) }
          if rng.below(3) == 0 { line.release(edit rng) }
          if rng.below(3) == 0 { line.cancel_rework(index, edit rng) }

          piece = copy line.pieces[index]
          _ = line.record_step(index, pick_number(piece.steps, edit rng))
          _ = line.record_rework(index, piece.reworks.size - rng.below(3))
        }

        for _ in 0..2 { line.follow_scan(index) }
      }

      expect_record(crew, line.pieces[index])
    }
  })
}

// The runs above require nothing, so that their units keep moving.
test "through many required fixes, units owe what the model says" (seed: u64) with scenarios {
  set_time_limit(120s)
  with_server(() => {
    crew = open_line()
    var rng = random.new(seed), line = ModelLine { crew, requires_fixes: true }
    line.release(edit rng)
    for round in 1..=10 {
      line.start_unit()
      for index in 0..line.pieces.size {
        // A finished unit may be recalled, long after the fixes that it missed.
        if line.pieces[index].is_finished() and rng.below(2) == 0 {
          line.order_rework(index, edit rng)
        }

        for _ in 0..rng.below(10) {
          if not line.pieces[index].is_on_line() { break }
          match rng.below(13) {
            0 => line.waive(index, edit rng)
            1..=2 => line.work_on(index, edit rng)
            3 => line.order_rework(index, edit rng)
            4..=5 => line.cancel_rework(index, edit rng)
            else => line.follow_scan(index)
          }
        }

        expect_record(crew, line.pieces[index])
      }

      line.release(edit rng)
      if round == 5 {
        kill()
        start([])
      }

      for piece in line.pieces { expect_record(crew, piece) }
      line.expect_needs()
      line.expect_units()
    }
  })
}
