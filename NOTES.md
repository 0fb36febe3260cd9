# Notes

## Open questions
- **How much support is enough?** The spec gives no number. Every claim needs two independent chains.
- **Where does a chain start?** At a source whom the station interviewed. So one person who quotes two witnesses is one chain, until a reporter reaches a witness.
- **Must those criticized have answered?** No. They must have been asked, and those who sign judge whether they've had long enough.

## What must always hold
1. Two chains that share any source never count as independent confirmation.
2. A retraction removes clearance from every claim that it leaves short of support.
3. A confidential source's name appears only to their reporter and the designated editor, even in explanations.
4. No sentence may air until each of its claims has enough support, and is cleared by a checker, the editor and, if it's a serious allegation, a lawyer.
5. Nobody is criticized on air without having been asked to respond.
6. Nobody's sign-off stands on wording or evidence that was put in after they read the claim.
7. Only an investigation's team can see it or change it.
