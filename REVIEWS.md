# Reviews

## 2027-01-08, at 49da8ac

One bug was found, and it needs a script in Japanese. None was found in passes.

### What was tried
All of it ran against the built server, over HTTP.
- About 12,000 random edits, passes, ties, marks, retractions and sign-offs, with restarts. The may-air list, the passes and the counts matched a separate model, and the checker saw no confidential name in a claim.
- Odd text in passes, some 40 spellings of names, odd deadlines, and malformed bodies and numbers.
- Strangers, the manager and another editor, repeated `Idempotency-Key`s, and 150 races each of a pass with a rewording and of sign-offs with a retraction.
- 500 sentences, claims and sources in three shapes, one of them with every limit reached, and 498 retractions of the same words. No request took over 0.2 s.
- A full store, where withdrawing, retracting and hiding a name still worked. A data file that was cut short, damaged or missing stopped the start, as did a second server on the folder. A linked folder worked.
- Not tried: data from earlier releases, and so the limit on sources who were made confidential under them.

### Bug
**1. In Japanese, a confidential name in Latin letters is missed when it follows a word that ends in "ー".** Many job titles do, such as マネージャー (manager) and リポーター (reporter).

| Input | Right answer | What it did |
|-|-|-|
| Rita adds confidential source "Dana Voss", and then the sentence "市のマネージャーDana Vossが現金を見た。" | 409 `names_source` | 201. The checker reads the name, and `exposes` is empty even for the editor |
| With the same source, she adds "マネージャーDana Vossのメール" as a source that isn't confidential | 409 `names_source` | 201 |
| "Dana Voss" is a named source, and that sentence is cleared or passed. Rita makes the source confidential | The sentence is held, and its pass ends | It stays on the may-air list, with the name |

Rule 10 in NOTES.md forbids the first two, and its rule on a source who is made confidential forbids the third. It says that a name counts in writing that runs words together. With "市の職員" or "市のコンサルタント" in place of "市のマネージャー", the sentence is refused and held as it should be.

### For the owner to decide
Each of these was seen, and follows NOTES.md or a limit in README.md. Each could hurt someone. The worst come first.

1. **A retraction can get 200 and do nothing.** A is "The mayor took $50,000." and B is "The mayor took cash.", both cleared on sources 1 and 2. Source 1 retracts A, and Rita rewords A to B's words. Source 1 takes those back too, and Rita records that on A. She gets 200 with no `reopened_claims`, the words aren't recorded, and B still airs on source 1. NOTES.md says that this "adds nothing", but the table of routes says that it takes back "any in the same words".
2. **Retracted words can air once their claim is deleted.** "The mayor took cash." is a serious claim that a witness retracts, and Rita deletes the claim. The script then shows the sentence just as it shows a link. The editor's pass airs it, with no warning, checker or lawyer. It also airs if it's tied as the reply sentence of some other, harmless claim, which is then signed.
3. **A pass can air a name that was made confidential after the editor read it.** The editor reads "Thanks to Al Reyes.", Rita makes Al confidential, and then the editor's pass arrives. It gets 204 with no `names_source`, and the name is listed. A sign-off in that position is refused as stale. A passed link also stays listed when a new confidential source with a name in it is added.
4. **A newly confidential name stays in other text, and nothing points it out.** After Al is made confidential, the checker still reads "We interviewed Email from Al Reyes" in an explanation, and "Al Reyes says…" in a request. `exposes` covers neither. "Al Reyes saw the cash." stays in `retracted_claims` for good, in the entry for "Confidential source 1", which says who that is.
5. **A sentence can be reworded into a new allegation without a new request.** The mayor answers "The mayor paid late." Rita rewords only the sentence, to "The mayor took a bribe." Once it's signed again, it airs with his old denial.
6. **Renaming a source gets round a rule.** Rita renames Al Reyes, who took everything back, to "Old entry", and adds a new "Al Reyes". He counts again, and the editor gets no `namesakes` refusal. And if she renames named Al to "A clerk" before making him confidential, "Al Reyes saw it." stays listed.
7. **Other forms of a name aren't guarded.** "Dana M. Voss" and "@DanaVossTV" are accepted for confidential "Dana Voss", as is half-width "ﾔﾏﾀﾞ" for "ヤマダ".
8. **A retraction can reach a claim that says the opposite, for good.** Retracting "The coach resigned." holds "The coach re-signed.", and retracting "Margin was -5%." holds "Margin was 5%."
9. **A pass on a sentence that has a claim gets 204 and is shown, but airs nothing.** This is the first open question in NOTES.md.

These limits in README.md were settled by the owner, and behave as it says: a scratch claim confirms a mark, a mark completes a chain that no signer saw, a late namesake's retraction holds nothing, a claim is typed again as not serious, a new title has a confidential name, and a deadline is a second away. The list of sources got 507 once one person with 500 numbers had 81 retractions of the longest text, and the may-air list still worked.

## 2027-01-08, a second review, at aafddab

This one looked where the first didn't. It found two narrow bugs in comparing text, one of them a new case of the bug above, which is still there. None was found in upgrades. Gaps 1 and 2 below are more likely to hurt someone than either bug.

### What was tried
All of it ran against built servers, over HTTP.
- **Earlier releases.** Six were built from the history, from acb1578 to cf95a64. Their data was opened directly and by way of the releases between, after first starts that were killed. Of 108 investigations, under about 36,000 random steps before and after, none lost anything. Sign-offs, retractions, deadlines and statuses came out as README.md says, and sources who were made confidential earlier held no sentence, as it warns.
- Upgrading a full store, and an investigation with 500 of the largest claims, which took 0.6 s. Going back to an earlier release lost nothing: it refused to start on data that it couldn't keep, such as a pass.
- About 5,600 counts, with hearsay, loops, marks and retractions, which matched a search of every choice of chains.
- 15 kills during retractions by four callers, which lost none that had been answered. 100 races each of duplicate sources, a mark with a sign-off, a removal with putting back, and a handover with a pass.
- Every letter in its other case, 790 accented letters, and some 70 names in running text.
- Marks, removals, corrections and logins on a full store. Only adding a party and handing over got 507.
- Very long ids, unknown fields, logging out across a restart, the example in README.md, and the log, which had no source's name or token.
- 500 confidential names against 1,000 of the longest texts, and hiding a name that reopens 500 of the largest claims. No request took over about 0.2 s.

### Bugs
**1. In Japanese, a confidential name that ends in "ー" is missed when a Latin letter follows it.** Foreign names often end so, as Miller and Taylor do, and a title such as CEO comes right after the name. It's the bug above from the other side, so a fix should cover both.

| Input | Right answer | What it did |
|-|-|-|
| Rita adds confidential source "ジョン・ミラー", and then the sentence "ジョン・ミラーCEOが現金を見た。" | 409 `names_source` | 201, and `exposes` is empty even for the editor |
| He is a named source, and that sentence is cleared. Rita makes him confidential | The sentence is held | It stays on the may-air list, with the name |

NOTES.md says that a name counts in writing that runs words together. "ジョン・ミラー社長が…" is refused and held as it should be, and so is "ジョン・スミスCEOが…" for "ジョン・スミス".

**2. For some letters, a name or a claim in capitals isn't matched with its small letters.** The likeliest is Armenian "և", which is the word "and" and is in common names. Unicode's standard capitals for it, as Python's `upper` gives them, are "ԵՒ". Cherokee, Osage and some rare Latin letters, such as "ɪ" and "ɑ", are missed too.

| Input | Right answer | What it did |
|-|-|-|
| Rita adds confidential source "Գևորգ Պետրոսյան", and then the sentence "ԳԵՒՈՐԳ ՊԵՏՐՈՍՅԱՆ SAW THE CASH." | 409 `names_source` | 201, and `exposes` is empty |
| He is a named source, and that sentence is cleared. Rita makes him confidential | The sentence is held | It stays on the may-air list |
| "Քաղաքապետը և օգնականը գումար են վերցրել։" and its tease, "ՔԱՂԱՔԱՊԵՏԸ ԵՒ ՕԳՆԱԿԱՆԸ ԳՈՒՄԱՐ ԵՆ ՎԵՐՑՐԵԼ։", are cleared on sources 1 and 2. Source 1 retracts the first | Both are reopened and held | Only the first is, and the tease may still air |

NOTES.md says that names, and the words of a retraction, are compared without case. The other way to write those capitals, "ԳԵՎՈՐԳ", is matched.

### For the owner to decide
Each of these was seen, and none breaks a written rule. The worst come first.

1. **When one person's two accounts disagree, "firsthand" wins.** We interview Dana Voss (source 1), who says that she heard it from Al Reyes, a witness. Pat has her as source 2, firsthand and not interviewed. The count is 1, until the editor marks 1 and 2 as one person. Then it's 2, the editor reads "We interviewed Dana Voss, who knows it firsthand.", and the claim can be signed and aired. The explanation no longer mentions her hearsay. If both were interviewed the count is 2 as well, and the editor reads "Dana Voss adds no chain: their account meets a counted chain at Dana Voss."
2. **Only a retraction reaches a copy of a claim.** The story and the tease both claim "The mayor took cash.", cleared on sources 1 and 2. Rita learns that 2 only heard it from 1, and records that on the story's claim. The story is held, and the tease still airs on the one rumor. It also airs after the lawyer marks the story's claim as serious and the mayor is added to it as a party. And if Rita softens the story's claim before she records a retraction, that misses the tease too.
3. **A source's name is guarded only whole, with any title or note in it.** For confidential "Dr. Dana Voss" or "Dana Voss (city clerk)", the sentence "Dana Voss saw the cash." is accepted. The `namesakes` refusal asks for just such a rename, and either reporter can make it: once Pat's "Dana Voss" is "Dana Voss (clerk)", she counts twice and the editor can sign.
4. **A correction can undo secrecy without warning.** The editor makes Rita's source confidential. Rita, who read the source before that, fixes its spelling and sends `is_confidential: false` as it was. She gets 204, and the checker reads the name. A source has no revision to refuse that by.
5. **Nobody can correct a confidential source's account once their reporter is off the team.** If that source now says that they only heard it, the other reporters and the editor all get 403, for changing the account and for removing it. Short of putting the reporter back or starting the claim again, the editor can only record a retraction, which is final.
6. **The manager and any one reporter can read every confidential name.** The manager gives the editor another role, and makes themselves an editor. Pat fills the vacancy with the manager, who then reads Rita's sources. The first editor gets 404 even once their role is restored.
7. **Ordinary grammar hides a name in many languages.** "לדוד לוי" (to David Levi), "ومحمد علي" (and Muhammad Ali) and "Eva Bergs chef" are accepted for those confidential names, and stay listed when the source is made confidential. NOTES.md says that a name inside a longer word doesn't count.
8. **A retraction misses a number that's punctuated differently.** Retracting "The mayor took $50,000." leaves "The mayor took $50000." on the list. Yet retracting "Lead was >15 ppb." holds "Lead was <15 ppb.", as in gap 8 above.
9. **A dismissed member is missing from `GET /team`, but keeps their place.** So the editor has no sign that they need removing, and if they're hired again they're back on the investigation.
