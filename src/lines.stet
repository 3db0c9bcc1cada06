// The routes for assembly lines. A line builds one product, on a fixed row of stations.
import error
import json { Json }
import server/http { Created, Reply, Request, Response, SignedIn }
import server/verbs { Verbs }
import ./access
import ./names { Name, Station }
import ./paging { Page, Paging }
import ./state { database, Line }

pub fn add_routes(edit router: http.Router<Text>) {
  router.write("POST /lines", create)
  router.read("GET /lines", list)
}

data NewLine is Json { name: Name, stations: Station }

fn create(caller: SignedIn<Text>, request: Request, new: NewLine) -> Response {
  database.write(request, caller, (state, tx) => {
    access.permit(tx, :add_line)
    if state.lines.has(new.name) { fail error.conflict("A line has that name.", code: "taken") }

    state.lines.insert(new.name, Line { stations: new.stations })
    Created(new).respond()
  })
}

data LineView is Json { name: Text, stations: Int, version: Int }

fn list(_: SignedIn<Text>, request: Request, wanted: Paging) -> Page<LineView> {
  database.read(request, state => {
    page = state.lines.all().page(wanted.from, wanted.limit, (name, line) => {
      LineView { name, stations: line.stations, version: state.current_version(name) }
    })

    Page { items: page.items, next: page.next }
  })
}
