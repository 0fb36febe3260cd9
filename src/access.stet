// Who may see and do what. Handlers don't test the caller themselves.
import error
import server/http
import ./state { manager_level, State }

// Anyone can open an account, so the staff list is only for those who have a role.
pub fn permit_staff_list(state: State, caller: http.SignedIn<Text>) {
  if caller.role < manager_level and not state.staff.has(caller.id) {
    fail error.forbidden("The station manager hasn't given you a role.", code: "not_allowed")
  }
}
