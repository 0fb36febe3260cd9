test "a saved response counts unless it's older than the request" {
  (delay, status) = each((-1us, Status.waiting), (0s, Status.answered), (48h, Status.answered))
  asked = Contact { text: "Emailed.", recorded_by: "rita", at: Moment.from_seconds(100) }
  response = Contact { ..asked, text: "Untrue.", at: asked.at + delay }
  saved = PartyV1 { id: "mayor", name: "The mayor", request: asked, response }
  expect Party.upgrade(saved).status() == status and Party.upgrade(saved).response == response
  expect Party.upgrade(PartyV1 { ..saved, is_stale: true }).status() == :not_asked
}
