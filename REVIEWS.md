# Reviews

## 2027-01-08, at 49da8ac

One bug was found, and it needs a script in Japanese. None was found in passes.

### What was tried
All of it ran against the built server, over HTTP.
- About 12,000 random edits, passes, ties, marks, retractions and sign-offs, with restarts. The may-air list, the passes and the counts matched a separate model, and the checker saw no confidential name in a claim.
- Odd text in passes, some 40 spellings of names, odd deadlines, and malformed bodies and numbers.
- Strangers, the manager and another editor, repeated `Idempotency-Key`s, and 150 races each of a pass with a rewording and of sign-offs with a retraction.
- 500 sentences, claims and sources in three shapes, one of them with every limit reached, and 498 retractions of the same words. No request took over 0.2 s.
- A full store, where withdrawing, retracting and hiding a name still worked. A data file that was cut short, damaged or missing stopped the start, as did a second server on the folder. A linked folder worked.
- Not tried: data from earlier releases, and so the limit on sources who were made confidential under them.

### Bug
**1. In Japanese, a confidential name in Latin letters is missed when it follows a word that ends in "ー".** Many job titles do, such as マネージャー (manager) and リポーター (reporter).

| Input | Right answer | What it did |
|-|-|-|
| Rita adds confidential source "Dana Voss", and then the sentence "市のマネージャーDana Vossが現金を見た。" | 409 `names_source` | 201. The checker reads the name, and `exposes` is empty even for the editor |
| With the same source, she adds "マネージャーDana Vossのメール" as a source that isn't confidential | 409 `names_source` | 201 |
| "Dana Voss" is a named source, and that sentence is cleared or passed. Rita makes the source confidential | The sentence is held, and its pass ends | It stays on the may-air list, with the name |

Rule 10 in NOTES.md forbids the first two, and its rule on a source who is made confidential forbids the third. It says that a name counts in writing that runs words together. With "市の職員" or "市のコンサルタント" in place of "市のマネージャー", the sentence is refused and held as it should be.

### For the owner to decide
Each of these was seen, and follows NOTES.md or a limit in README.md. Each could hurt someone. The worst come first.

1. **A retraction can get 200 and do nothing.** A is "The mayor took $50,000." and B is "The mayor took cash.", both cleared on sources 1 and 2. Source 1 retracts A, and Rita rewords A to B's words. Source 1 takes those back too, and Rita records that on A. She gets 200 with no `reopened_claims`, the words aren't recorded, and B still airs on source 1. NOTES.md says that this "adds nothing", but the table of routes says that it takes back "any in the same words".
2. **Retracted words can air once their claim is deleted.** "The mayor took cash." is a serious claim that a witness retracts, and Rita deletes the claim. The script then shows the sentence just as it shows a link. The editor's pass airs it, with no warning, checker or lawyer. It also airs if it's tied as the reply sentence of some other, harmless claim, which is then signed.
3. **A pass can air a name that was made confidential after the editor read it.** The editor reads "Thanks to Al Reyes.", Rita makes Al confidential, and then the editor's pass arrives. It gets 204 with no `names_source`, and the name is listed. A sign-off in that position is refused as stale. A passed link also stays listed when a new confidential source with a name in it is added.
4. **A newly confidential name stays in other text, and nothing points it out.** After Al is made confidential, the checker still reads "We interviewed Email from Al Reyes" in an explanation, and "Al Reyes says…" in a request. `exposes` covers neither. "Al Reyes saw the cash." stays in `retracted_claims` for good, in the entry for "Confidential source 1", which says who that is.
5. **A sentence can be reworded into a new allegation without a new request.** The mayor answers "The mayor paid late." Rita rewords only the sentence, to "The mayor took a bribe." Once it's signed again, it airs with his old denial.
6. **Renaming a source gets round a rule.** Rita renames Al Reyes, who took everything back, to "Old entry", and adds a new "Al Reyes". He counts again, and the editor gets no `namesakes` refusal. And if she renames named Al to "A clerk" before making him confidential, "Al Reyes saw it." stays listed.
7. **Other forms of a name aren't guarded.** "Dana M. Voss" and "@DanaVossTV" are accepted for confidential "Dana Voss", as is half-width "ﾔﾏﾀﾞ" for "ヤマダ".
8. **A retraction can reach a claim that says the opposite, for good.** Retracting "The coach resigned." holds "The coach re-signed.", and retracting "Margin was -5%." holds "Margin was 5%."
9. **A pass on a sentence that has a claim gets 204 and is shown, but airs nothing.** This is the first open question in NOTES.md.

These limits in README.md were settled by the owner, and behave as it says: a scratch claim confirms a mark, a mark completes a chain that no signer saw, a late namesake's retraction holds nothing, a claim is typed again as not serious, a new title has a confidential name, and a deadline is a second away. The list of sources got 507 once one person with 500 numbers had 81 retractions of the longest text, and the may-air list still worked.
