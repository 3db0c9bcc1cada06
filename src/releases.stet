// The route that releases a draft.
import error
import json { Json }
import server/http { Created, Reply, Request, Response, SignedIn }
import server/verbs { Verbs }
import ./access
import ./stamp { Stamp }
import ./state { database, Version }

pub fn add_routes(edit router: http.Router<Text>) {
  router.write("POST /lines/:line/drafts/:id/release", release)
}

data Impact is Json { version: Int }

fn release(caller: SignedIn<Text>, request: Request, line: Str, id: Str) -> Response {
  database.write(request, caller, (state, tx) => {
    access.permit(tx, :release)
    draft = error.found(state.drafts.get((line, id)))
    state.check_is_current(line, draft.based_on)
    version = state.current_version(line) + 1

    state.drafts.remove((line, id))
    state.versions.insert((line, version), Version {
      note: draft.note,
      drafted: draft.drafted,
      released: Stamp(tx),
      plan: draft.plan,
    })

    Created(Impact { version }).respond()
  })
}
