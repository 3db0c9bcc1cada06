// The routes for reading released instructions, however old they are.
import error
import json { Json }
import server/http { Request, SignedIn }
import server/verbs { Verbs }
import ./paging { Page, Paging }
import ./plan { Operation, Required }
import ./stamp { Stamp }
import ./state { State, database, Version }

pub fn add_routes(edit router: http.Router<Text>) {
  router.read("GET /lines/:line/versions", list)
  router.read("GET /lines/:line/versions/:number", show)
}

data VersionView is Json {
  version: Int,
  units_needing: Int,  // Keep an old version's tools and parts on the line until this is 0.
  note: Text,
  drafted: Stamp,
  released: Stamp,
  operations: List<Operation>? = none,
  required: Required? = none,
}

fn summary(state: State, line: Str, number: Int, version: Version) -> VersionView {
  VersionView {
    version: number,
    units_needing: state.count_units_needing(line, number),
    note: version.note,
    drafted: version.drafted,
    released: version.released,
  }
}

// The newest comes first.
fn list(_: SignedIn<Text>, request: Request, line: Str, wanted: Paging) -> Page<VersionView> {
  database.read(request, state => {
    _ = error.found(state.lines.get(line))
    rows = state.versions.all().under(line).reversed()
    page = rows.page(
      wanted.from,
      wanted.limit,
      ((_, number), version) => summary(state, line, number, version),
    )
    Page { items: page.items, next: page.next }
  })
}

fn show(_: SignedIn<Text>, request: Request, line: Str, number: Int) -> VersionView {
  database.read(request, state => {
    version = error.found(state.versions.get((line, number)))
    VersionView {
      ..summary(state, line, number, version),
      operations: version.plan.operations.values(),
      required: version.plan.required,
    }
  })
}
