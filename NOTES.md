# Notes

## What must always hold
1. Two chains that share any source never count as independent confirmation, and nobody is shown two chains that share a person.
2. Nobody counts as firsthand for a claim while one of their accounts of it says that they heard it from someone else.
3. A retraction removes clearance from every claim that it leaves short of support.
4. A retraction is never undone or erased. Once a retraction of a claim gets 200, no claim in the words that it then has counts that person.
5. A confidential source's name appears only to their reporter and the designated editor, even in explanations. Nobody puts such a name that they know before anyone else, without having insisted, or having put that source on the record.
6. Nobody but the designated editor is shown a chain or an explanation that puts another source's name or number in a confidential source's place.
7. No sentence may air until each of its claims has enough support, and is cleared by a checker, the editor and, if it's a serious allegation, a lawyer.
8. No allegation is on the may-air list unless each party whom it criticizes has been asked to respond since it was last reworded, and has answered that request or let its deadline pass. Their reply sentence has to be listed too, in words that the claim's signers signed for.
9. No reply sentence is listed while a claim that's tied to it is held.
10. Nobody's sign-off stands on wording or evidence that was put in after they read the claim.
11. No claim has a sign-off while it disagrees with another.
12. Only the designated editor passes a sentence, and a pass stands only for the words that they passed.
13. Only an investigation's team can see it or change it, and only the designated editor puts back someone who was removed.

## Other rules
These are the ones that neither SPEC.md nor README.md gives.

**People**
- Anyone can join, but can do nothing until the manager gives them a role. Being the manager opens no investigation. Logins are never deleted.
- A member has access to an investigation only while their role on it is their role at the station. Their sign-offs stand after they leave.
- A reporter who puts back a removed member gets 403, once no other refusal applies.
- The designated editor can't be removed, and leaves by handing over. The new one sees all of the names. A reporter may fill a vacancy with an earlier editor.

**Sources and chains**
- A document or a recording is a source too. Mark it as interviewed if the station has it.
- One person who quotes two witnesses is one chain, until a reporter reaches a witness.
- An informant with no account of the claim is a dead end. Record a witness whom nobody has reached as firsthand and not interviewed.
- A person who names another as an informant counts only through their informants, even if that's a dead end or someone who retracted. Hearing it from their own other number doesn't stop them being firsthand. They're interviewed if any of their accounts of the claim says so.

**Names**
- Names, and the words of claims, are compared by their letters and digits, without case, accents, spaces or punctuation, except that two numbers stay apart. So "O'Neil" is "ONeil", and "1/11" isn't "11/1".
- Every letter matches its standard Unicode capitals. So Armenian "և", "եւ" and "եվ" are all alike. Greek "ᾳ" matches both "α" and "αι", which don't match each other, or "Μάρα" would be "Μαίρα".
- A name inside a longer word doesn't count, unless it's in writing that runs words together, such as Chinese, Japanese, Korean or Thai.
- A reporter can't add a name that they can already see on a source that's equally confidential.
- The editor can't sign a claim while anyone who gave an account of it has a namesake, under any of their numbers. Mark them as one person, or rename one.
- The text that `names_source` guards is that of a sentence, a claim or a criticized party. If the writer insists, the team reads it as typed. In the script, `exposes` points out such names to those who know them.
- A source's name gets `names_source` only once no other refusal applies. Their own name doesn't stop them from going on the record, but that of another confidential source does, even one who is marked as the same person. The editor's new name for a confidential source isn't refused for a name that the old one had.

**Sign-offs**
- Members sign in any order, and can withdraw their role's sign-off.
- Any edit to a claim voids its sign-offs, even added support, a response, silence or a tie. A retraction or a mark voids them only where too few chains are left. New support, or agreeing again, restores none.
- When a sentence is reopened, because it's reworded or loses a claim or a tie, that stops at its own claims and those tied to it. It doesn't go on to other sentences that are joined to theirs.
- A sentence loses a tie when a party is tied elsewhere or removed, or their claim or its sentence is deleted, even if another party is still tied to it. Deleting a reply sentence voids the sign-offs of the claims that were tied to it.
- When a named source is made confidential, each sentence that has the whole name which they had until then is reopened in the same way. It can be signed or passed again, with the name or without it. A new name or a new confidential source reopens no sentence, since that would point to the name. Nor does a name in other text, such as a claim's own or the title.
- For a disagreement, informants are compared by number, in any order and with any repeats. A source who has taken everything back is ignored too, and every mark is counted.
- A signed claim gets a new revision as soon as it disagrees. `accounts_differ` comes only once no other refusal applies.

**Retractions**
- A retraction of one claim is recorded with the words that the claim then has. It reaches each claim of the investigation that has those words, then or later, and counts there as if made there, even if the source has no account of it.
- Retracting a claim gets 404 if that number has no account of it. It adds nothing only if that number's record already has the same words, in each way that they can be read.
- A retracted account can't be replaced or removed (409 `retracted`), and a source who took everything back can't be given a new one. The record stays if the claim or its sentence is deleted.
- A retraction counts under each of a person's numbers. For those who may know of the mark, it also shows under each, and stops an account under any of them from being added or changed.
- `retracted_claims` has the recorded words of a person's retractions, oldest first, with identical texts given once. Taking everything back adds no words, though retracting one claim afterward does.

**Requests for a response**
- A response can be recorded only after the request, and a refusal to comment is recorded as a response. A new request replaces the old one, and keeps the old response, but the party is `waiting` again.
- A party's `status` goes by the order in which things were recorded, whatever the clock said.
- A deadline is RFC 3339 in any offset, and is shown in UTC. One that's out of range gets 400, and null is the same as leaving it out. Silence can be recorded from the moment of the deadline.
- Any change to a claim's own text makes its requests stale, even one that's later undone. A stale request stays readable and can be given a response, but the claim needs `request_for_response` until it's recorded again, in any words. `is_stale` is false if there's no request.

**Passes**
- Passing a sentence that has a claim or is tied to gets 204, though it airs just when it would without a pass.
- The `text` of a pass is compared byte for byte, so a blank or overlong one gets 409 `stale_text` too, as does a wrong one for a sentence that's already passed.
- If a new editor passes a sentence again, its pass keeps its `member` and `at`.

**Older data**
- A retraction that was saved without words takes those that its claim has at the first start. Such retractions count as made in the order in which their claims were added.
- A request that was saved before requests could go stale isn't stale. A response that was saved before requests had deadlines counts unless its `at` is earlier than the request's.

**Sizes**
- An investigation has at most 500 sentences, 500 claims and 500 sources. A claim has at most 50 accounts and 10 criticized parties, and an account 20 informants.
- A name or a title has up to 200 characters, and other text up to 1,000. A reporter who has been on 10,000 investigations can't open another.
