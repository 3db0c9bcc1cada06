// The routes for reading released instructions, however old they are.
import error
import json { Json }
import server/http { Request, SignedIn }
import server/verbs { Verbs }
import ./paging { Page, Paging }
import ./plan { Operation }
import ./stamp { Stamp }
import ./state { database, Version }

pub fn add_routes(edit router: http.Router<Text>) {
  router.read("GET /lines/:line/versions", list)
  router.read("GET /lines/:line/versions/:number", show)
}

data VersionView is Json {
  version: Int,
  note: Text,
  drafted: Stamp,
  released: Stamp,
  operations: List<Operation>? = none,
}

fn summary(number: Int, version: Version) -> VersionView {
  VersionView {
    version: number,
    note: version.note,
    drafted: version.drafted,
    released: version.released,
  }
}

// The newest comes first.
fn list(_: SignedIn<Text>, request: Request, line: Str, wanted: Paging) -> Page<VersionView> {
  database.read(request, state => {
    _ = error.found(state.lines.get(line))
    rows = state.versions.all().under(line).reversed()
    page = rows.page(wanted.from, wanted.limit, ((_, number), version) => summary(number, version))
    Page { items: page.items, next: page.next }
  })
}

fn show(_: SignedIn<Text>, request: Request, line: Str, number: Int) -> VersionView {
  database.read(request, state => {
    version = error.found(state.versions.get((line, number)))
    VersionView { ..summary(number, version), operations: version.plan.operations.values() }
  })
}
