# Notes

## Open questions
- **Should Greek "ᾳ" make "α" and "αι" alike?** It matched "α" already, and its standard capitals are "ΑΙ". It now matches both, but they don't match each other, or "Μάρα" would be "Μαίρα". So retracting a tease in such capitals reaches the story, and not a third claim that drops the iota.

## What must always hold
1. Two chains that share any source never count as independent confirmation.
2. A retraction removes clearance from every claim that it leaves short of support.
3. A confidential source's name appears only to their reporter and the designated editor, even in explanations.
4. No sentence may air until each of its claims has enough support, and is cleared by a checker, the editor and, if it's a serious allegation, a lawyer.
5. Nobody is criticized on air without having been asked to respond since the claim was last reworded.
6. Nobody's sign-off stands on wording or evidence that was put in after they read the claim.
7. Only an investigation's team can see it or change it.
8. Nobody but the designated editor is shown a chain or an explanation that puts another source's name or number in a confidential source's place.
9. Nobody is shown two chains that share a person.
10. Nobody puts a confidential name that they know before anyone who may not know it, without having insisted, or having put that source on the record.
11. A retraction is never undone or erased, and no claim in the retracted words counts that person.
12. Nobody but the designated editor puts back someone who was removed.
13. No allegation is on the may-air list unless each party whom it criticizes has answered its current request or let the deadline pass, and their reply sentence is listed too, in words that its signers signed for.
14. No reply sentence is listed while a claim that's tied to it is held.
15. Only the designated editor passes a sentence.
16. A pass stands only for the words that the editor passed.
17. Once a retraction of a claim gets 200, no claim in the words that it then has counts that person.
18. Nobody counts as firsthand for a claim while one of their accounts of it says that they heard it from someone else.
19. No claim has a sign-off while it disagrees with another.

## Other rules
**People**
- Anyone can open an account, but can do nothing until the manager gives them a role. Being the manager opens no investigation. Accounts are never deleted.
- A member has one role on an investigation for good, and has access only while that's their role at the station. Their sign-offs stand after they leave.
- A reporter who puts back a removed member gets 403, once no other refusal applies.
- The designated editor can't be removed, and leaves by handing over. The new one sees all of the names. A reporter may fill a vacancy with an earlier editor.

**Sources**
- A document or a recording is a source too. Mark it as interviewed if the station has it.
- One person who quotes two witnesses is one chain, until a reporter reaches a witness.
- An informant with no account of the claim is a dead end. Record a witness whom nobody has reached as firsthand and not interviewed.
- Only their own reporter can put a confidential source on the record.
- Names are compared by their letters and digits, without case, accents, spaces or punctuation, except that two numbers stay apart. So "O'Neil" is "ONeil", and "1/11" isn't "11/1". A name inside a longer word doesn't count, unless it's in writing that runs words together, such as Chinese, Japanese, Korean or Thai.
- Every letter matches its standard Unicode capitals. So Armenian "և", "եւ" and "եվ" are all alike. Greek "ᾳ" matches both "α" and "αι", which don't match each other.
- A reporter can't add a name that they can already see on a source that's equally confidential.
- The editor can't sign a claim while anyone who gave an account of it has a namesake, under any of their numbers. Mark them as one person, or rename one. Other spellings of a name are left for the editor to notice.
- Marking two sources as one person is final. A retraction under either number then counts for both. For those who may know of the mark, it also shows under both, and stops an account under either from being added or changed.
- If any of a person's accounts of a claim names another person as an informant, even a dead end or one who retracted, they count only through their informants. Hearing it from their own other number doesn't stop them being firsthand. They're interviewed if any of those accounts says so.
- Text for a sentence, a claim or a criticized party is refused if it has the whole name of a confidential source whom the writer knows, unless the request has `?allow_names=true`. The team then reads it as typed. In the script, `exposes` points out such names to those who know them.
- The name of a source who is added or corrected as not confidential is refused in the same way, once no other refusal applies. Their own name doesn't stop them from going on the record, but that of another confidential source does, even one who is marked as the same person.
- So is a confidential source's new name, if the editor puts in it the name of another reporter's confidential source, and the old name didn't have that.

**Clearance**
- Nobody can sign until a claim has its support and each criticized party is `answered` or `silent`, and has a reply sentence. Members then sign in any order, and can withdraw their role's sign-off.
- Any edit to a claim voids its sign-offs, even added support, a response, silence or a tie. So does renaming one of its sources or their informants.
- Whoever signs a claim signs for its own sentence and its reply sentences. When a sentence is reworded, loses a claim or loses a tie, its own claims and those tied to it lose their sign-offs. That goes no further, to other sentences that are joined to theirs.
- A sentence loses a tie when a party is tied elsewhere or removed, or their claim or its sentence is deleted, even if another party is still tied to it. Deleting a reply sentence unties its parties, and voids their claims' sign-offs.
- When a named source is made confidential, each sentence that has the whole name which they had until then loses the sign-offs of its claims and those tied to it, as if it had been reworded. They can be signed again, with the name or without it. A new name or a new confidential source holds no sentence, since that would point to the name. Nor does a name in other text, such as a claim's own or the title.
- Two claims of an investigation **disagree** if they're in the same words, compared as for a retraction, and have accounts under one number with different `knowledge`. Informants are compared by number, in any order and with any repeats. A source who has retracted either claim or taken everything back is ignored, with every mark counted.
- A signed claim loses its sign-offs, and gets a new revision, as soon as it disagrees. Signing either then gets 409 `accounts_differ`, once no other refusal applies. Each keeps its own accounts, count, seriousness and parties, and agreeing again restores no sign-off.
- A retraction, or marking two sources as one, voids sign-offs only where too few chains are left. New support doesn't restore them.
- A retraction of one claim is recorded with the words that the claim then has. It reaches each claim of the investigation that has those words, then or later, compared as names are. It counts there as if made there, and stays however that claim is reworded, even if the source has no account of it.
- Retracting a claim gets 404 if that number has no account of it. It adds nothing only if that number's record already has the same words, in each way that they can be read.
- A retraction that was saved without words takes those that its claim has when the server next starts. Such retractions count as made in the order in which their claims were added.
- At the first start on an earlier release's data, its retractions reach the claims that now match. Claims that then disagree or are short of support lose their sign-offs. No other sign-off or pass ends, even in a sentence where a confidential name is now found.
- A retraction is final. A retracted account can't be replaced or removed (409 `retracted`), and a source who took everything back can't be given a new one. The whole claim or its sentence can be deleted like any other, and the record stays.
- `retracted_claims` has the recorded words of a person's retractions, oldest first, with identical texts given once. It goes by the marks that the reader may know of. Taking everything back adds no words, though retracting one claim afterward does.
- A response can be recorded only after the request, and a refusal to comment is recorded as a response. A new request replaces the old one, and keeps the old response, but the party is `waiting` again.
- A party's `status` goes by the order in which things were recorded, whatever the clock said. A response that was saved before this rule counts unless its `at` is earlier than the request's.
- A deadline is RFC 3339 in any offset, and is shown in UTC. A new one after the year 9999 in UTC gets 400, and a saved one stays as it is. One that's null or left out is 24 hours after `at`, as a saved request's is. Silence can be recorded from the moment of the deadline.
- Any change to a claim's own text makes its recorded requests stale, even one that's later undone. A stale request stays readable and can be given a response, but the claim needs `request_for_response` until it's recorded again, in any words. `is_stale` is false if there's no request, and for one that was saved before this rule.

**Passes**
- A pass stands in for no sign-off. A sentence that has a claim or is tied to, whether from before its pass or after, airs just when it would without one. Passing it still gets 204, and passing and withdrawing change no claim.
- A pass ends when its sentence is reworded, loses a claim, loses a tie, or has the whole name of a named source who is made confidential. The editor can pass it afresh, with the name or without it.
- The `text` of a pass is compared byte for byte, so a blank or overlong one gets 409 `stale_text` too, as does a wrong one for a sentence that's already passed.
- A pass stands after its editor leaves. If the new editor passes the sentence again, it keeps its `member` and `at`.

**Limits**
- An investigation has at most 500 sentences, 500 claims and 500 sources. A claim has at most 50 accounts and 10 criticized parties, and an account 20 informants.
- A name or a title has up to 200 characters, and other text up to 1,000. A reporter who has been on 10,000 investigations can't open another.
