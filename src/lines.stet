// The routes for assembly lines. A line builds one product, on a fixed row of stations.
import error
import json { Json }
import server/http { Created, Reply, Request, Response, SignedIn }
import server/verbs { Verbs }
import ./access
import ./names { Name, Station }
import ./state { database, Line }

pub fn add_routes(edit router: http.Router<Text>) { router.write("POST /lines", create) }

data NewLine is Json { name: Name, stations: Station }

fn create(caller: SignedIn<Text>, request: Request, new: NewLine) -> Response {
  database.write(request, caller, (state, tx) => {
    access.permit(tx, :add_line)
    if state.lines.has(new.name) { fail error.conflict("A line has that name.", code: "taken") }

    state.lines.insert(new.name, Line { stations: new.stations })
    Created(new).respond()
  })
}
