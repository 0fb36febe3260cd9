// The routes that open an investigation and choose its team.
import error
import json { Json }
import server/http { Created, Reply, Request, Response, SignedIn }
import server/saved_state { Tx }
import server/verbs { Verbs }
import ./access
import ./staff { Colleague }
import ./state { database, Investigation, Seat, State }
import ./wording { Name }
import ./roles

pub fn add_routes(edit router: http.Router<Text>) {
  router.read("GET /investigations", list)
  router.write("POST /investigations", open)
  router.read("GET /investigations/:id/team", show_team)
  router.write("PUT /investigations/:id/team/:member", add_to_team)
  router.write("DELETE /investigations/:id/team/:member", remove_from_team)
  router.write("PUT /investigations/:id/editor", hand_over)
}

const max_investigations = 10_000

// `role` is the caller's own.
data Summary is Json { id: Text, title: Text, role: roles.Role }
data Summaries is Json { investigations: List<Summary> }

fn list(caller: SignedIn<Text>, request: Request) -> Summaries {
  database.read(request, state => {
    keys = state.seats.all_with_key(it => it.member, caller.id).keys()
    investigations = keys.filter_map(((id, _)) => {
      role = try state.role_on(id, caller.id)
      Summary { id, title: state.investigation(id).title, role }
    })

    Summaries { investigations }
  })
}

data NewInvestigation is Json { title: Name, editor: Text }

fn open(caller: SignedIn<Text>, request: Request, new: NewInvestigation) -> Response {
  database.write(request, caller, (state, tx) => {
    access.permit_new_investigation(state, tx.user_id)
    if state.seats.count_by(it => it.member, tx.user_id) >= max_investigations {
      fail error.conflict("You're on {max_investigations} investigations already.", code: "full")
    }

    id = tx.new_id()
    state.investigations.insert(id, Investigation { title: new.title, editor: new.editor })
    seat(edit state, id, tx.user_id, :reporter)
    seat(edit state, id, new.editor, :editor)
    Created(Summary { id, title: new.title, role: :reporter }).respond()
  })
}

data TeamList is Json { team: List<Colleague> }

fn show_team(caller: SignedIn<Text>, request: Request, id: Str) -> TeamList {
  roles = database.read(request, state => {
    _ = access.viewer_for(state, caller, id)
    keys = state.seats.all().under(id).keys()
    keys.filter_map(((_, member)) => some((copy member, try state.role_on(id, member))))
  })

  logins = database.members()
  TeamList { team: roles.map(((member, role)) => staff.colleague(logins, member, role)) }
}

fn add_to_team(caller: SignedIn<Text>, request: Request, id: Str, member: Str) -> Response {
  database.write(request, caller, (state, tx) => {
    viewer = access.writer_for(state, tx, id, :add_to_team)
    role = error.found(state.staff.get(member))
    if role is :editor {
      fail error.conflict("An investigation has one editor, who can hand over.", code: "one_editor")
    }

    was_removed = state.seats.get((id, member))?.has_left == true
    seat(edit state, id, member, role)
    if was_removed { viewer.permit_return() }  // The other refusals come first.
    http.empty(204)
  })
}

fn remove_from_team(caller: SignedIn<Text>, request: Request, id: Str, member: Str) -> Response {
  database.write(request, caller, (state, tx) => {
    _ = access.writer_for(state, tx, id, :remove_from_team)
    if state.investigation(id).editor == member {
      fail error.conflict("The editor leaves by handing over.", code: "one_editor")
    }

    unseat(edit state, edit tx, id, member)
    http.empty(204)
  })
}

data NewEditor is Json { editor: Text }

fn hand_over(caller: SignedIn<Text>, request: Request, id: Str, new: NewEditor) -> Response {
  database.write(request, caller, (state, tx) => {
    viewer = access.writer_for(state, tx, id, :add_to_team)
    investigation = state.investigation(id)
    viewer.permit_new_editor(state, investigation.editor)

    unseat(edit state, edit tx, id, investigation.editor)
    seat(edit state, id, new.editor, :editor)
    state.investigations.put(id, Investigation { ..investigation, editor: new.editor })
    http.empty(204)
  })
}

fn seat(edit state: State, id: Str, member: Str, role: roles.Role) {
  if state.staff.get(member) != role {
    fail error.conflict("The station has no such {role}.", code: "wrong_role")
  }

  if state.seats.get((id, member)) is some(earlier) and earlier.role != role {
    fail error.conflict("They've been this team's {earlier.role}.", code: "wrong_role")
  }

  state.seats.put((id, member), Seat { role })
}

fn unseat(edit state: State, edit tx: Tx, id: Str, member: Str) {
  if not state.seats.update((id, member), held => { held.has_left = true }) {
    fail error.not_found()
  }

  tx.withhold_stored_responses(member)
}
