import server/scenarios
import ./newsroom { hire, log_in, sign_up, with_server }

test "only the manager gives out roles, and only those who have one see the staff" with scenarios {
  with_server(() => {
    manager = log_in("manager")
    (rita, stranger) = (hire(manager, "rita", "reporter"), sign_up("stranger"))
    expect rita.client.get("/staff").text_at("staff.0.role") == "reporter"
    expect stranger.client.get("/staff").status() == 403
    expect rita.client.put("/staff/{rita.id}", `{"role":"editor"}`).status() == 403
    expect manager.put("/staff/nobody", `{"role":"editor"}`).status() == 404

    expect manager.delete("/staff/{rita.id}").status() == 204
    expect rita.client.get("/staff").status() == 403
  })
}
