# Sourcing a news investigation

This is an HTTP service that helps a television station decide which sentences of an investigation are safe to air. Three people who repeat one rumor can look like three sources. So reporters break their script into claims, and record who learned what from whom. The service counts the separate **chains** that lead from someone whom the station interviewed back to firsthand evidence. It also tracks whether those who are criticized were asked to respond, collects the sign-offs, and lists the sentences that may air.

Three rules matter most. Two chains that share a source count as one. A retraction removes clearance from every claim that it leaves short of support. A confidential source's name is shown only to their reporter and the investigation's designated editor.

## Running it

Build the server, and start it with a name and a password for the station manager, who gives out the other roles.

    stet build
    MANAGER_NAME=manager MANAGER_PASSWORD='a long password' tmp/main

It listens on `HOST` and `PORT` (127.0.0.1:8080), and saves in the folder `DATA` (data/). Those files aren't encrypted, so whoever can read them can read the confidential names. If you have data from an earlier release, read [Opening older data](#opening-older-data) first.

## Clearing a sentence

This example needs curl, jq and a server that has no data yet. Run its steps in order, in another shell.

First, three people join. The manager makes Rita a reporter, Cal a checker and Eda an editor. Rita opens an investigation, puts Cal on its team, and writes one sentence that makes one claim. This step prints nothing.

```sh
url=http://127.0.0.1:8080
enter() { curl -s "$url/$1" --json '{"name":"'$2'","password":"a long password"}'; }
api() { curl -s -X "$2" "$url$3" -H "Authorization: Bearer $(echo "$1" | jq -r .token)" --json "$4"; }
send() { api "$@" | jq -r '.message // empty'; }  # This prints only a refusal.
id_of() { echo "$1" | jq -r .id; }

manager=$(enter login manager); rita=$(enter join rita); cal=$(enter join cal); eda=$(enter join eda)
send "$manager" PUT /staff/$(id_of "$rita") '{"role":"reporter"}'
send "$manager" PUT /staff/$(id_of "$cal") '{"role":"checker"}'
send "$manager" PUT /staff/$(id_of "$eda") '{"role":"editor"}'

story=/investigations/$(api "$rita" POST /investigations '{"title":"Bridges","editor":"'$(id_of "$eda")'"}' | jq -r .id)
send "$rita" PUT $story/team/$(id_of "$cal")
sentence=$story/sentences/$(api "$rita" POST $story/sentences '{"text":"The bridge failed its inspection."}' | jq -r .id)
claim=$story/claims/$(api "$rita" POST $sentence/claims '{"text":"It failed.","is_serious":false}' | jq -r .id)
```

Rita adds two sources, who are numbered 1 and 2, and records each one's **account** of how they know. Al only heard it from Dana, so there's one chain, and Cal can't sign. Dana is confidential, so Cal doesn't see her name.

```sh
send "$rita" POST $story/sources '{"name":"Dana Voss","is_confidential":true}'
send "$rita" POST $story/sources '{"name":"Al Reyes","is_confidential":false}'
send "$rita" PUT $claim/accounts/1 '{"is_interviewed":true,"knowledge":"firsthand"}'
send "$rita" PUT $claim/accounts/2 '{"is_interviewed":true,"knowledge":{"heard_from":[1]}}'
api "$cal" GET $claim | jq -r '.support.explanation[]'
api "$cal" GET $claim | jq -c '{revision, needs}'
```
```text
We interviewed Confidential source 1, who knows it firsthand.
Al Reyes adds no chain: their account meets a counted chain at Confidential source 1.
{"revision":3,"needs":["support","checker","editor"]}
```

A document gives the claim a second chain, and a new revision. Cal and Eda each sign the revision that they read, and the sentence may air.

```sh
send "$rita" POST $story/sources '{"name":"The inspection report","is_confidential":false}'
send "$rita" PUT $claim/accounts/3 '{"is_interviewed":true,"knowledge":"firsthand"}'
send "$cal" PUT $claim/sign-off '{"revision":4}'
send "$eda" PUT $claim/sign-off '{"revision":4}'
api "$cal" GET $story/may-air | jq -c '{may_air: [.sentences[].text], held}'
```
```text
{"may_air":["The bridge failed its inspection."],"held":0}
```

Then Dana takes back all that she said. The claim loses its sign-offs, and the sentence is held.

```sh
send "$rita" POST $story/sources/1/retraction
api "$cal" GET $story/may-air | jq -c '{may_air: [.sentences[].text], held}'
```
```text
{"may_air":[],"held":1}
```

## When a sentence may air

A claim is **cleared** when it has two chains that share nobody, everyone whom it criticizes has answered or been recorded as silent and has a reply sentence, and a checker, the editor and, for a serious allegation, a lawyer have signed it. A sentence **may air** when it has claims, is a reply sentence or is passed, and every claim in it and in the sentences that are joined to it is cleared. The sections below explain those terms, and NOTES.md has the finer rules.

### The other side

Each criticized party has a `status`:

| Status | When |
|-|-|
| `not_asked` | There's no request, or the claim has been reworded since |
| `waiting` | Nothing has been recorded since the request, even if its `deadline` has passed |
| `answered` | A response was recorded after the request, however late |
| `silent` | There's no such response, and a reporter recorded silence once the deadline had passed |

A reporter **ties** each party to the sentence that gives their side or reports their silence. Whoever signs the claim signs for that sentence too, so it needs no claims of its own. A tie **joins** the claim's sentence to the reply sentence, and sentences that are joined, directly or through others, air together or not at all. So a claim can be cleared while its sentence is held.

A claim's `needs` come in this order: `support`, `request_for_response`, `response`, `reply_sentence`, `checker`, `editor`, `lawyer`. Each of the first four refuses a sign-off, as with 409 `needs_response`.

### Links

A link, such as "Good evening.", has nothing to source. The designated editor **passes** it in its exact words, and it then airs with no other signature. The pass stands through reordering and a change of editor, until the editor withdraws it or the sentence is reworded. It also ends if the sentence loses a claim or a tie, or names a source who is then made confidential.

A pass clears no claim, and giving or withdrawing one changes none. So a passed sentence that has a claim, or is a reply sentence, waits for those claims like any other.

### Claims in the same words

A story and its tease often make the same claim. A retraction of one reaches both. They **disagree** if they have accounts under one number with different `knowledge`, unless that source has retracted either. Both then lose their sign-offs, and signing either gets 409 `accounts_differ`, with the source's number and the other claim's id. Each keeps its own accounts and count, and `needs` doesn't show the disagreement.

### One person under two numbers

The editor can **mark** two sources as one person, who then counts once for everyone. A mark is final. If any of their accounts of a claim says that they heard it from someone else, they aren't firsthand for it. Only the editor's `chains` and `explanation` use a mark on a confidential source. Everyone else, including that source's reporter, gets the ones that they would if each confidential source were a person apart. Named sources who are one person stay one person. If those chains aren't as many as `independent_chains`, or with every mark counted they no longer stand or they share a person, the reader gets no chains and the one line "Ask the editor about this count."

## Routes

Bodies are JSON, and a refusal is `{"error": CODE, "message": …}`. A write to the staff or an investigation may carry an `Idempotency-Key` header, which makes it safe to send again. Text for the team that has a confidential name which the writer knows gets 409 `names_source`, unless the request has `?allow_names=true`. That includes the name of a source who isn't confidential, and the editor's new name for another reporter's confidential source.

| Route | Who | Body, or what it returns |
|-|-|-|
| `POST /join`, `POST /login` | anyone | `name`, `password`. Returns an `id` and a bearer `token` |
| `POST /logout` | anyone signed in | |
| `GET /healthz` | anyone | |
| `GET /staff` | staff, manager | Each one's id, name and role |
| `PUT`, `DELETE /staff/:member` | manager | `role`: `reporter`, `checker`, `editor` or `lawyer` |
| `GET /investigations` | anyone signed in | Those that the caller is on |
| `POST /investigations` | reporter | `title`, `editor` |
| `GET /investigations/:id` | team | The script, with each sentence's `may_air` and `replies_for`, and what each claim still `needs`. A passed sentence has a `pass`, with `member` and `at` |

The rest are under `/investigations/:id`, and only for its team.

| Route | Who | Body, or what it returns |
|-|-|-|
| `GET /may-air` | team | The sentences that may air, in order |
| `GET /team` | team | Each one's id, name and role |
| `PUT /team/:member` | reporter, editor | Only the editor can put back someone who was removed |
| `DELETE /team/:member` | editor | |
| `PUT /editor` | editor, or a reporter if there's none | `editor` |
| `POST /sentences` | reporter | `text` |
| `PUT`, `DELETE /sentences/:sentence` | reporter | `text`. Deleting it unties its parties |
| `PUT`, `DELETE /sentences/:sentence/pass` | editor | `text`: its words as the script shows them. Any others get 409 `stale_text` |
| `PUT /order` | reporter | `sentences`: all of their ids |
| `GET /sources` | team | Each has its `retracted_claims`, as a claim's accounts do. The editor also gets each one's `namesakes` and `person` |
| `POST /sources` | reporter | `name`, `is_confidential` |
| `PUT /sources/:source` | its reporter, editor | `name`, `is_confidential`. Only its reporter can put a confidential source on the record |
| `POST /sources/:source/same-person` | editor | `other`: a source who is the same person |
| `POST /sources/:source/retraction` | reporter\*, editor | Takes back all that they said. Returns `reopened_claims` |
| `POST /sentences/:sentence/claims` | reporter | `text`, `is_serious` |
| `GET /claims/:claim` | team | Its `revision`, `needs`, `support`, `accounts`, `criticized` and `sign_offs`. Each party has a `status`, and once tied a `reply_sentence` |
| `PUT`, `DELETE /claims/:claim` | reporter | `text`. New text sets `is_stale` on each party who was asked, until they're asked again |
| `PUT /claims/:claim/seriousness` | team to raise, editor to lower | `is_serious` |
| `PUT`, `DELETE /claims/:claim/accounts/:source` | reporter\* | `is_interviewed`, `knowledge`: `"firsthand"` or `{"heard_from": [1, 2]}` |
| `POST /claims/:claim/accounts/:source/retraction` | reporter\*, editor | Takes back this claim, and any in the same words. Returns `reopened_claims` |
| `POST /claims/:claim/criticized` | reporter | `name` |
| `DELETE /claims/:claim/criticized/:party` | reporter | |
| `PUT /claims/:claim/criticized/:party/request` | reporter | `text`, and a `deadline` in the future and no later than the year 9999 in UTC, which is 24 hours away if it's left out |
| `PUT /claims/:claim/criticized/:party/response` | reporter | `text` |
| `PUT /claims/:claim/criticized/:party/silence` | reporter | No body. Gets 409 `not_asked`, `answered` or `too_early` unless they've let the deadline pass |
| `PUT /claims/:claim/criticized/:party/sentence` | reporter | `sentence`: the id of their reply sentence |
| `PUT`, `DELETE /claims/:claim/sign-off` | checker, editor, lawyer | `revision`: the one that was read |

\* For a confidential source, only their own reporter.

## What's proved, and what's only tested

A rule that's **proved** holds for every input. One that's **checked** is tested by the server as it runs, and a request that would break it fails. One that's **only tested** has held in the tests.

### What the proofs rest on
The proofs trust sign-in and the store. They cover requests that get a reply or a refusal, and say nothing of panics or timing. A proof about changes covers every route that writes, and the fourteen named rules in src/rules.stet are also checked on every change. A proof about what's shown follows the GET of the script, the sources, a claim or the may-air list as far as the record that its handler returns.

Every proof below relies on these, which are only tested:
- A route saves what it was sent, such as a retraction, a mark, an account, a deadline, a tie, the revision that's signed, or that a source is confidential or a claim is serious.
- The script and a claim show their stored words, evidence and revision.
- Requests are routed, and replies are written as JSON, correctly.
- The right people may add a new member to a team or name a new designated editor. The proofs go by whoever has those places.

The two proofs that are marked † are about all of the data. They're proved of a new server, and of each change to data that meets them, so they don't cover files that were edited by hand. For an earlier release's data, the one about chains rests on the upgrade, which is tested.

### Chains that share a source count as one
**Proved**
- No claim is left with a sign-off unless it has two chains that share nobody, with every mark and retraction counted.† This rests on two checks: that each count is sound, and that a retraction reaches each claim in its words.
- A cleared claim has firsthand accounts from two sources that aren't marked as one person, and neither account has been retracted. Neither of them, nor the witness of any chain that's counted or shown, has an account of it which says that someone else told them.
- The count that a claim shows has every mark, and its chains stand and share no person with every mark counted.
- Only the designated editor marks two sources as one, and they stay one.

**Checked**
- On every count, each chain is real, has nobody who retracted, and shares nobody with another. The search for chains isn't proved.

**Only tested**
- The count is the largest possible, and each reason why a source adds no chain is true. Both are compared with a search of every choice of chains.
- The editor can't sign for a witness who has a namesake.

### A retraction removes clearance
**Proved**
- A retraction removes clearance from every claim that it leaves short, as follows from the first proof above.
- No change edits or removes the record of a retraction, or undoes one. A claim that it has reached stays retracted and keeps that source's account, unless the whole claim is deleted.

**Checked**
- A retraction counts in each claim that has its words. That's proved of the function that takes back a claim, even if it records nothing new, and of the one that finds the records of some words. For a claim that's added or reworded, it rests on the check.

**Only tested**
- A retraction is recorded with its claim's words, reaches no other claims, and is listed in `retracted_claims`. Neither a retraction nor a mark voids more sign-offs than it has to. These are compared with a plain model.
- A retraction shows under each number that the reader knows of, and a source who took everything back keeps their accounts.
- A retraction holds through races, crashes and disk faults.

### A confidential source stays confidential
**Proved**
- Each of the four GETs gives the same reply, or refusal, whatever the names of the confidential sources that are hidden from its reader (src/privacy.stet). That doesn't cover a name in other text, such as a sentence or another source's name, even if it was typed before the source became confidential.
- Apart from those replies, only the checks for a duplicate source, a namesake and a typed name, and the search for sentences that name a newly confidential source, can read a stored name. They're given only the names that the caller may know. Other code can still compare two stored names, as a rename does.
- A source keeps their reporter, who alone can put them on the record.
- A claim's `chains` and `explanation` use only the marks that the reader may know of, and give way to "Ask the editor about this count." just when "One person under two numbers" says.
- For anyone but the editor, a mark on a confidential source doesn't show in the list of sources. In a claim, it shows only in `needs`, `is_cleared` and `support`, and `support` can differ only if it says to ask the editor, with the mark or without it (src/mark_privacy.stet). That leaves out two things which the team can see: a mark may void sign-offs, which makes a new `revision`, and it may join two named sources through the confidential one.

**Only tested**
- The replies to writes and to the other GETs are the same whatever a hidden name is, and whichever source it's marked as, where that changes no count.
- What a mark shows in the script, and the wording of an explanation, are only tested.
- No route lets a writer show others a confidential name that they know without insisting, and sources are refused just when they should be.
- Making a source confidential holds just the sentences that have their name, along with those joined to them, and ends the pass of a sentence that names them.
- Names and claims' words are compared as NOTES.md says, with every letter tried against its capitals. Other forms of a name, such as "Voss, Dana" or "Dana M. Voss", aren't recognized.

### Those who are criticized have their say
**Proved**
- No claim's sentence is listed unless each party whom it criticizes is answered or silent, on a request that isn't stale, and their reply sentence is listed too. No reply sentence is listed unless each claim of the script that's tied to it is cleared, and has its own sentence listed.
- After a claim's text changes, none of its parties counts as asked. One counts again only by a change that records a request, in its writer's name and at that time.
- A party becomes answered only by a change that records a response to a request which they already had, and silent only at or after that request's deadline, by the server's clock. Neither carries over to another request.

**Only tested**
- Only rewording a claim makes a request stale.
- A deadline is in the future, and can be shown in RFC 3339.
- The `status`, `reply_sentence` and `replies_for` that are shown, and the order of `needs`, match a plain model. Ties and silence void no more sign-offs than they do in that model.

### A sign-off stands only for what its signer read
**Proved**
- A stored sign-off is always for its claim's current revision. Any change to a claim's own text, seriousness, accounts or criticized parties makes a new revision, apart from a retraction. So does renaming one of its sources or their informants.
- When a sentence is reworded, loses a claim or loses a tie, each of its claims and each claim that's tied to it gets a new revision, and it's left with no pass.
- Members sign only as themselves and in their own role.

**Checked**
- No claim has a sign-off while it disagrees with another. That's checked when a claim gets its first sign-off, new words or new accounts. Comparing two claims' accounts is proved. Finding the claims in the same words, which the routes and this check do alike, is only tested.

**Only tested**
- Claims lose their sign-offs and can't be signed just when they disagree. That's compared with a plain model, and tried in a race.
- Fair edits and sign-offs are accepted, as they are in a plain model.

### Only what's cleared or passed may air
**Proved**
- The may-air list has exactly the script's sentences that meet the conditions in "When a sentence may air", for the chains that were found. They're in order and in their stored words, and `held` counts the rest. No stored claim of a sentence, mark or retraction is overlooked.
- In the script, a sentence's `may_air` follows the same rule as the list, and its `pass` is the stored one.
- No claim goes missing from its sentence, and no party stays tied to a deleted sentence.†
- A sentence that has no claim, and to which nobody is tied, is listed just when it has a pass.
- Only the designated editor gives a pass, in their own name, and only to the words that the sentence already has.

**Only tested**
- The script keeps each of its sentences, once.
- The route passes the words that were sent. The function that it calls is proved to pass just those that it's given, and to refuse any others.
- Only the editor withdraws a pass, passing again changes nothing, and no more passes end than have to.

### An investigation is only for its team
**Proved**
- The script, the sources, a claim and the may-air list are given to the investigation's current team, and to nobody else.
- Only its team changes an investigation, apart from the upgrade at the first start.
- Only the manager gives out roles, and a member keeps one role on an investigation.
- Only the designated editor puts back a reporter, a checker or a lawyer who was removed.

**Only tested**
- Each route is open to just the roles in the tables above, and the other routes keep teams apart.

### Older data and the largest sizes
These are only tested. The scripts test/upgrade_*.stet show that earlier releases' data opens, with its retractions reaching as far, its requests given deadlines, no sentence newly passed and just the right sign-offs voided. The script slow/largest.stet tries the largest investigation. It runs the server at `PROGRAM`, with a free `PORT` and that port's `URL`, in an empty folder.

## Limits
These are the things that the service doesn't prevent, or can't do.

### Counting sources
- **A mark that completes a chain voids nothing.** So after a later retraction, a claim can stay cleared on a chain that its signers never saw complete.
- **A namesake who turns up after the editor has signed holds nothing,** even if they retract, until the editor marks the two as one.
- **Renaming a source gets round some rules.** It ends a `namesakes` refusal, lets someone who retracted be added afresh, and, before they're made confidential, leaves their old name on the air.

### Retractions
- **A retraction doesn't follow a claim into other words.** A claim that it has reached stays retracted when it's reworded, but another claim that says the same thing differently isn't reached.
- **Retracted words can air once their claim is deleted,** on a pass or as another claim's reply sentence.
- **Punctuation and signs can mislead a comparison.** "resigned" is "re-signed", "-5%" is "5%" and ">15" is "<15", but "$50,000" isn't "$50000".
- **Retractions have no limit, and `retracted_claims` isn't paged.** Each of a person's numbers repeats their whole list. So past about 120 MB, or some 30,000 entries of the longest text, the list of sources gets 500 or 507, and for good, since nothing is erased. Retracting and the may-air list still work.

### What's left to the signers and the editor
- **A claim can be typed again as not serious,** and then needs no lawyer. The editor still has to sign it.
- **A copy of a claim has its own seriousness and parties.** So a tease can still air once the story is made serious or given a party.
- **A sentence can be reworded into a new allegation with no new request.** Only rewording the claim makes a request stale.
- **Only the signers judge whether a deadline or a reply sentence is fair.** A deadline has no least length, so it can be a second away, and any sentence of the script can be tied, wherever it stands and whatever it says.
- **Only the editor judges whether a sentence is a link.** An allegation for which nobody has entered a claim airs on a pass alone.

### Confidential names in text
- **A name is guarded only whole, as it was entered.** "Dr. Dana Voss" doesn't guard "Dana Voss", which doesn't guard "Dana M. Voss" or "@DanaVossTV". Half-width "ﾔﾏﾀﾞ" isn't "ヤマダ".
- **Grammar can hide a name,** by joining a prefix or an ending to it, as in "Eva Bergs chef".
- **Names are guarded only within their investigation.** So a new investigation's title is compared with none.
- **A newly confidential name stays in other text,** such as a request or another source's name, and `exposes` doesn't cover those.
- **Recorded words can't be edited, even to remove a name.** The whole team reads them in `retracted_claims`.
- **A pass isn't checked for names.** It can air one that was made confidential after the editor read it, and it stands when a new confidential source has a name in it.
- **A source who was made confidential before that began to hold sentences holds none,** since saved data doesn't say that they were ever named. `exposes` shows such sentences to the reporter and the editor.

### Other ways to learn who a source is
- **A reporter can use the count to test for a mark.** The count, what follows from it (such as `needs`, sign-offs and what may air), whether claims disagree, and the line that says to ask the editor all hint at one. With a scratch claim, a reporter can confirm that a confidential source is a certain named one.
- **A correction can undo secrecy.** A source has no revision, so a reporter who sends an out-of-date `is_confidential: false` puts them on the record.
- **The manager and any one reporter can read every confidential name,** by giving the editor another role and filling the vacancy.

### People who leave
- **Nobody can correct a confidential source's account while their reporter is off the team.** The editor can only record a retraction.
- **A dismissed member keeps their place, though `GET /team` leaves them out.** If they're hired again in that role, they're back on the investigation.

## Opening older data

The server brings an earlier release's data up to date when it first starts on it. Back up the data folder before that, since the earlier release may not be able to open it again.

- If retractions were saved without their words, the first start records those. It has every saved retraction reach the claims that now match. Claims that then disagree or are short of support lose their sign-offs.
- All other sign-offs and passes stay, even in a sentence where a confidential name is only now found. Sentences from before there were passes have none.
- A request that was saved without a deadline gets one of 24 hours after its `at`. A saved deadline stays as it is, even one after the year 9999.
- A claim from before there were deadlines that criticizes anyone is held until each party has answered or been recorded as silent, and has a reply sentence. Since that edits the claim, it then has to be signed again.
- Some earlier releases recorded nothing for a second retraction of a reworded claim, so send any such retraction again.
