# Notes

## Open questions
- **Should an investigation have a limit on its retractions, or `retracted_claims` be paged?** It has neither, and each of a person's numbers repeats their whole list. So past about 120 MB, the list of sources gets 500 or 507, and for good, since nothing is erased. That takes some 30,000 entries of the longest text. Retracting and the may-air list still work.
- **Should a source who was made confidential under an earlier release hold the sentences that name them?** They don't, since saved data doesn't say that they were ever named, and holding for any other confidential source would point to the name. `exposes` shows such sentences to the reporter and the editor.

## What must always hold
1. Two chains that share any source never count as independent confirmation.
2. A retraction removes clearance from every claim that it leaves short of support.
3. A confidential source's name appears only to their reporter and the designated editor, even in explanations.
4. No sentence may air until each of its claims has enough support, and is cleared by a checker, the editor and, if it's a serious allegation, a lawyer.
5. Nobody is criticized on air without having been asked to respond since the claim was last reworded.
6. Nobody's sign-off stands on wording or evidence that was put in after they read the claim.
7. Only an investigation's team can see it or change it.
8. Nobody but the designated editor is shown a chain or an explanation that puts another source's name or number in a confidential source's place.
9. Nobody is shown two chains that share a person.
10. Nobody puts a confidential name that they know before anyone who may not know it, without having insisted, or having put that source on the record.
11. A retraction is never undone or erased, and no claim in the retracted words counts that person.
12. Nobody but the designated editor puts back someone who was removed.

## Other rules
**People**
- Anyone can open an account, but can do nothing until the manager gives them a role. Being the manager opens no investigation. Accounts are never deleted.
- A member has one role on an investigation for good, and has access only while that's their role at the station. Their sign-offs stand after they leave.
- A reporter who puts back a removed member gets 403, once no other refusal applies.
- The designated editor can't be removed, and leaves by handing over. The new one sees all of the names. A reporter may fill a vacancy with an earlier editor.

**Sources**
- A document or a recording is a source too. Mark it as interviewed if the station has it.
- One person who quotes two witnesses is one chain, until a reporter reaches a witness.
- An informant with no account of the claim is a dead end. Record a witness whom nobody has reached as firsthand and not interviewed.
- Only their own reporter can put a confidential source on the record.
- Names are compared by their letters and digits, without case, accents, spaces or punctuation, except that two numbers stay apart. So "O'Neil" is "ONeil", and "1/11" isn't "11/1". A name inside a longer word doesn't count, unless it's in writing that runs words together, such as Chinese, Korean or Thai.
- A reporter can't add a name that they can already see on a source that's equally confidential.
- The editor can't sign a claim while anyone who gave an account of it has a namesake, under any of their numbers. Mark them as one person, or rename one. Other spellings of a name are left for the editor to notice.
- Marking two sources as one person is final. A retraction under either number then counts for both. For those who may know of the mark, it also shows under both, and stops an account under either from being added or changed.
- Text for a sentence, a claim or a criticized party is refused if it has the whole name of a confidential source whom the writer knows, unless the request has `?allow_names=true`. The team then reads it as typed. In the script, `exposes` points out such names to those who know them.
- The name of a source who is added or corrected as not confidential is refused in the same way, once no other refusal applies. Their own name doesn't stop them from going on the record, but that of another confidential source does, even one who is marked as the same person.
- So is a confidential source's new name, if the editor puts in it the name of another reporter's confidential source, and the old name didn't have that.

**Clearance**
- Nobody can sign until a claim has its support and its criticized parties have been asked. They needn't have answered. Members then sign in any order, and can withdraw their role's sign-off.
- Any edit to a claim voids its sign-offs, even added support or a response. So does rewording its sentence, removing another of that sentence's claims, or renaming one of its sources or their informants.
- When a named source is made confidential, each sentence that has the whole name which they had until then loses its claims' sign-offs, as if it had been reworded. They can be signed again, with the name or without it. A new name or a new confidential source holds no sentence, since that would point to the name. Nor does a name in other text, such as a claim's own or the title.
- A retraction, or marking two sources as one, voids sign-offs only where too few chains are left. New support doesn't restore them.
- A retraction of one claim is recorded with the words that the claim then has. It reaches each claim of the investigation that has those words, then or later, compared as names are. It counts there as if made there, and stays however that claim is reworded, even if the source has no account of it. Retracting such a claim under the same number adds nothing, and gets 404 if there's no account.
- A retraction that was saved without words takes those that its claim has when the server next starts. Such retractions count as made in the order in which their claims were added.
- A retraction is final. A retracted account can't be replaced or removed (409 `retracted`), and a source who took everything back can't be given a new one. The whole claim or its sentence can be deleted like any other, and the record stays.
- `retracted_claims` has the recorded words of a person's retractions, oldest first, with identical texts given once. It goes by the marks that the reader may know of. Taking everything back adds no words, though retracting one claim afterward does.
- A response can be recorded only after the request, and a refusal to comment is recorded as a response. A new request replaces the old one, and keeps the old response.
- Any change to a claim's own text makes its recorded requests stale, even one that's later undone. A stale request stays readable and can be given a response, but the claim needs `request_for_response` until it's recorded again, in any words. `is_stale` is false if there's no request, and for one that was saved before this rule.

**Limits**
- An investigation has at most 500 sentences, 500 claims and 500 sources. A claim has at most 50 accounts and 10 criticized parties, and an account 20 informants.
- A name or a title has up to 200 characters, and other text up to 1,000. A reporter who has been on 10,000 investigations can't open another.
