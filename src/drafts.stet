// The routes for drafts. A draft can't be edited, so what a supervisor releases is what they read.
import error
import json { Json }
import server/http { Created, Reply, Request, Response, SignedIn }
import server/verbs { Verbs }
import ./access
import ./plan { Operation, Plan, Required }
import ./stamp { Stamp }
import ./state { database, Draft }

const max_drafts_per_line = 100

pub fn add_routes(edit router: http.Router<Text>) {
  router.with(http.Options { max_body: 16 << 20, cpu: 2s }, group => {
    group.write("POST /lines/:line/drafts", create)
  })

  router.read("GET /lines/:line/drafts", list)
  router.read("GET /lines/:line/drafts/:id", show)
  router.write("DELETE /lines/:line/drafts/:id", discard)
}

type Note = Text where it.size <= 4_000
type Operations = List<Operation> where 1 <= it.size <= 250

data NewDraft is Json {
  based_on: Int,
  note: Note = "",
  operations: Operations,
  required: Required = [],
}

data DraftView is Json {
  id: Text,
  based_on: Int,
  note: Text,
  drafted: Stamp,
  operations: List<Operation>? = none,
  required: Required? = none,
}

data DraftList is Json { drafts: List<DraftView> }

fn summary(id: Str, draft: Draft) -> DraftView {
  DraftView { id, based_on: draft.based_on, note: draft.note, drafted: draft.drafted }
}

fn create(caller: SignedIn<Text>, request: Request, line: Str, new: NewDraft) -> Response {
  database.write(request, caller, (state, tx) => {
    access.permit(tx, :draft)
    stations = error.found(state.lines.get(line)).stations
    plan = Plan(stations, new.operations, new.required) catch invalid {
      fail error.bad_request(
        "{invalid.flaw.list}[{invalid.index}] {invalid.flaw.words}",
        code: "{invalid.flaw}",
      )
    }

    state.check_is_current(line, new.based_on)
    if state.drafts.count_under(line) >= max_drafts_per_line {
      fail error.conflict("The line has too many drafts.", code: "too_many_drafts")
    }

    id = tx.new_id()
    draft = Draft { based_on: new.based_on, note: new.note, drafted: Stamp(tx), plan }
    state.drafts.insert((line, id), draft)
    Created(summary(id, draft)).respond()
  })
}

fn list(_: SignedIn<Text>, request: Request, line: Str) -> DraftList {
  database.read(request, state => {
    _ = error.found(state.lines.get(line))
    DraftList {
      drafts: state.drafts.all().under(line).map(row => summary(row.key().1, row.value())),
    }
  })
}

fn show(_: SignedIn<Text>, request: Request, line: Str, id: Str) -> DraftView {
  database.read(request, state => {
    draft = error.found(state.drafts.get((line, id)))
    DraftView {
      ..summary(id, draft),
      operations: draft.plan.operations.values(),
      required: draft.plan.required,
    }
  })
}

fn discard(caller: SignedIn<Text>, request: Request, line: Str, id: Str) -> Response {
  database.write(request, caller, (state, tx) => {
    access.permit(tx, :draft)
    if not state.drafts.has((line, id)) { fail error.not_found() }

    state.drafts.remove((line, id))
    http.empty(204)
  })
}
