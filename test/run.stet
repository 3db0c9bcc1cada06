// Runs the built server at its limits: the largest plan is revised while its line is full, the
// server is killed, a unit then has as many reworks as it can, and all the others get the largest
// required fix, whose reworks are cancelled. Last, a unit that owes all of it is put right.
import error
import exec
import json { Json }
import settings
import unix
import web

data Login is Json { name: Text, password: Text }
data Session is Json { token: Text }

data Operation is Json {
  id: Text,
  station: Int,
  instruction: Text,
  after: List<Text>,
  catch_up_at: List<Int>,
}

const password = "a long password"
const stations = 100
const operations = 250
const units = 500
const reworks = 100
const most_required = 10

// Starts the server, and waits until it says that it's ready.
fn start() -> exec.Child {
  program = settings.program("PROGRAM") else panic("PROGRAM isn't set")
  options = exec.Start {
    env: [
      exec.Variable { name: "ADMIN_NAME", value: "admin" },
      exec.Variable { name: "ADMIN_PASSWORD", value: password },
    ],
    output: :pipe,
    error: :inherit,
    overrides: exec.any_environment(),
  }

  :started(server) = exec.start(program, options) else panic("the server didn't start")
  if Exec.stream(server, :output)?.next() is none { panic("the server didn't start") }
  server
}

fn log_in(url: Url, name: Str) -> web.Client {
  var client = web.Client { site: web.site(url) }
  token = client.post_json<Session>("/login", json.encode(Login { name, password })).token
  client.auth = web.bearer_from_secret(copy token, url)
  client
}

// Returns a client for a new person, who is named after their role.
fn hire(url: Url, role: Str) -> web.Client {
  body = json.object().put("password", password).put("role", role).finish()
  _ = log_in(url, "admin")
    .request("/people/{role}", web.Request { method: "PUT", body: :json(body) })
  log_in(url, role)
}

fn post(client: web.Client, path: Url, body: json.Whole = `{}`) -> json.Tree {
  client.post_json<json.Tree>(path, body)
}

fn long_name(number: Int) -> Text { number.zero_pad(64) }

// Each operation but the screw needs the 20 before it.
fn largest_plan(screw_station: Int) -> List<Operation> {
  instruction = "x".repeat(4_000)
  var plan = List.filled_by(operations - 1, number => {
    station = 1 + number * stations / operations
    Operation {
      id: long_name(number),
      station,
      instruction,
      after: List.filled_by(min(number, 20), back => long_name(number - back - 1)),
      catch_up_at: List.filled_by(min(stations - station, 10), ahead => station + ahead + 1),
    }
  })

  plan.push(Operation {
    id: "screw",
    station: screw_station,
    instruction,
    after: [],
    catch_up_at: [6],
  })

  plan.sorted_by(operation => operation.station)
}

// Returns the draft's id.
fn draft(engineer: web.Client, based_on: Int, screw_station: Int, required: [Text] = []) -> Text {
  body = json.object().put("based_on", based_on).put("operations", largest_plan(screw_station))
  post(engineer, "/lines/pumps/drafts", body.put("required", required).finish()).at("id").text()
}

// Does whatever the scans say from one station through another, and returns the operations.
fn build(operator: web.Client, serial: Str, first: Int, last: Int) -> List<Text> {
  var done = List<Text>()
  for station in first..=last {
    work = post(operator, "/units/{serial}/scan", json.object().put("station", station).finish())
    for step in work.at("steps").items() {
      number = step.at("number").int()
      _ = operator.request("/units/{serial}/steps/{number}/done", web.Request { method: "POST" })
      done.push(step.at("operation").text())
    }
  }

  done
}

fn start_unit(operator: web.Client, number: Int) {
  _ = post(operator, "/lines/pumps/units", json.object().put("serial", long_name(number)).finish())
}

fn fill_line(operator: web.Client) {
  for number in 0..units { start_unit(operator, number) }
  start_unit(operator, units) catch error.Error { code: "409", .. } { return }
  panic("a full line took another unit")
}

// Orders the reworks of a finished unit last to first, and then does them as the scan says.
fn rework(supervisor: web.Client, serial: Str) {
  numbers = List.filled_by(reworks, back => operations - 2 - 2 * back)
  for number in numbers {
    order = json.object().put("operation", long_name(number)).put("reason", "x".repeat(200))
    _ = post(supervisor, "/units/{serial}/reworks", order.finish())
  }

  scan = json.object().put("station", stations).finish()
  listed = post(supervisor, "/units/{serial}/scan", scan)
    .at("reworks")
    .items()
    .map(it => it.at("number").int())
  if listed != List.filled_by(reworks, index => reworks - index) {
    panic("the reworks should be listed in the order that they were built")
  }

  for number in listed {
    if number > 1 and record_rework(supervisor, serial, 1) { panic("the last rework didn't wait") }
    if not record_rework(supervisor, serial, number) { panic("the first rework was refused") }
  }
}

// Returns false if it's refused.
fn record_rework(client: web.Client, serial: Str, number: Int) -> Bool {
  _ = client.request("/units/{serial}/reworks/{number}/done", web.Request {
    method: "POST",
  }) catch error.Error { code: "409", .. } {
    return false
  }

  true
}

// Requires all the work of the first four stations, which every unit but the first has just had.
fn require_fix(engineer: web.Client, supervisor: web.Client) {
  required = List.filled_by(most_required, number => long_name(number))

  // The second release finds the reworks of the first cancelled, so it orders them again. The third
  // finds those still open, so it holds the units.
  for index, list in ["reworked", "reworked", "held"] {
    id = draft(engineer, 2 + index, screw_station: 5, required)
    began = Clock.monotonic()
    impact = post(supervisor, "/lines/pumps/drafts/{id}/release")
    Console.print("The release that {list} every unit took {Clock.monotonic() - began}.")
    expect_of_every_unit(impact.at(list), "operations", required)

    if index == 0 { cancel_reworks(supervisor) }
    expect_of_every_unit(
      engineer.get_json<json.Tree>("/lines/pumps/units").at("units"),
      "owes",
      if index == 1 { [] } else { required[..] },
    )
  }
}

fn cancel_reworks(supervisor: web.Client) {
  began = Clock.monotonic()
  for unit in 1..units {
    for number in 1..=most_required {
      _ = supervisor.request("/units/{long_name(unit)}/reworks/{number}/cancel", web.Request {
        method: "POST",
      })
    }
  }

  Console.print("Cancelling every unit's reworks took {Clock.monotonic() - began}.")
}

// `require_fix` has left the unit with two rounds of reworks, each with one for every operation of
// the fix. Version 3's round was cancelled. Version 4's is open, but too stale to pay what's owed
// to version 5. Each of those has to wait until the operations before it have been done again in
// the latest wording, which makes a third round.
fn pay_debts(supervisor: web.Client, serial: Str) {
  began = Clock.monotonic()
  first_stale = most_required + 1  // Reworks are numbered from 1, and the cancelled round is first.
  for index in 0..most_required {
    stale = first_stale + index
    if not record_rework(supervisor, serial, stale) { panic("a rework waited for no debt") }
    if index + 1 < most_required and record_rework(supervisor, serial, stale + 1) {
      panic("a rework was recorded over a debt")
    }

    order = json.object().put("operation", long_name(index)).put("reason", "Owed").finish()
    number = post(supervisor, "/units/{serial}/reworks", order).at("number").int()
    if not record_rework(supervisor, serial, number) { panic("the fix was refused") }
  }

  Console.print("Paying a unit's debts took {Clock.monotonic() - began}.")
  record = supervisor.get_json<json.Tree>("/units/{serial}")
  versions = record.at("reworks").items().map(it => it.at("version").int())
  rounds = [3, 4, 5].flat_map(version => List.filled(most_required, version))
  if versions != rounds {
    panic("the reworks should have the wording of each release in turn")
  }

  if record.at("owes").items().count() > 0 { panic("the unit should owe nothing") }
}

fn expect_of_every_unit(list: json.Node, field: Str, ids: [Text]) {
  listed = list.items().map(it => it.at(field).decode<List<Text>>())
  if listed != List.filled(units - 1, copy ids) {
    panic("a unit's list of what's required is wrong")
  }
}

fn main() {
  url = settings.url("URL") else panic("URL isn't set")
  var server = start()
  engineer = hire(url, "engineer")
  supervisor = hire(url, "supervisor")
  operator = hire(url, "operator")
  _ = post(
    engineer,
    "/lines",
    json.object().put("name", "pumps").put("stations", stations).finish(),
  )
  _ = post(supervisor, "/lines/pumps/drafts/{draft(engineer, 0, screw_station: 5)}/release")
  fill_line(operator)
  early_work = List.filled_by(40, number => build(operator, long_name(number), 1, 3))

  id = draft(engineer, 1, screw_station: 2)
  preview = supervisor.get_json<json.Tree>("/lines/pumps/drafts/{id}/impact")
  began = Clock.monotonic()
  impact = post(supervisor, "/lines/pumps/drafts/{id}/release")
  Console.print("The release took {Clock.monotonic() - began}.")
  if impact != preview { panic("the release isn't what was previewed") }
  if impact.at("catches_up").items().count() != 40 { panic("40 units should catch up") }
  if impact.at("switches").items().count() != units - 40 { panic("the rest should switch") }

  _ = exec.stop(server, :kill, 0s)
  server = start()
  work = early_work[0] + build(operator, long_name(0), 4, stations)
  if work.size != operations or Set.of(work).size != operations {
    panic("an operation was missed or repeated")
  }

  rework(supervisor, long_name(0))
  for number in 1..units {
    _ = build(operator, long_name(number), if number < 40 { 4 } else { 1 }, 4)
  }

  require_fix(engineer, supervisor)
  pay_debts(supervisor, long_name(1))

  // On Windows, :term is a kill.
  stopped = exec.stop(server, :term, 10s)
  if stopped is not :exited(0) and Process.system() is not :windows {
    panic("the server didn't stop cleanly")
  }
}
