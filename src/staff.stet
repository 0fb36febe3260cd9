// The routes by which the station manager says who is a reporter, a checker, an editor or a lawyer.
import error
import json { Json }
import server/http { Request, Response, SignedIn, Staff }
import server/members { Members }
import server/verbs { Verbs }
import ./access
import ./state { database }
import ./roles

pub fn add_routes(edit router: http.Router<Text>) {
  router.read("GET /staff", list)
  router.write("PUT /staff/:member", set_role)
  router.write("DELETE /staff/:member", dismiss)
}

pub data Colleague { id: Text, name: Text, role: roles.Role }
pub Colleague is Json

pub fn colleague(logins: Members, id: Str, role: roles.Role) -> Colleague {
  member = logins.get(id) else panic("logins are never removed")
  Colleague { id, name: member.name, role }
}

data StaffList is Json { staff: List<Colleague> }

fn list(caller: SignedIn<Text>, request: Request) -> StaffList {
  roles = database.read(request, state => {
    access.permit_staff_list(state, caller)
    state.staff.all().to_list()
  })

  logins = database.members()
  StaffList { staff: roles.map(((id, role)) => colleague(logins, id, role)) }
}

data NewRole is Json { role: roles.Role }

fn set_role(caller: Staff<Text>, request: Request, member: Str, new: NewRole) -> Response {
  database.write(request, caller, (state, tx) => {
    _ = error.found(tx.members.get(member))
    state.staff.put(member, new.role)
    tx.withhold_stored_responses(member)
    http.json_of(200, colleague(tx.members, member, new.role))
  })
}

fn dismiss(caller: Staff<Text>, request: Request, member: Str) -> Response {
  database.write(request, caller, (state, tx) => {
    _ = error.found(state.staff.get(member))
    state.staff.remove(member)
    tx.withhold_stored_responses(member)
    http.empty(204)
  })
}
