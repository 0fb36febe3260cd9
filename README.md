# Sourcing a news investigation

An HTTP service that clears a television investigation claim by claim. Reporters record who learned what from whom. The service counts the separate chains that lead from someone whom the station interviewed back to firsthand evidence, so three people repeating one rumor count once.

A claim is **cleared** when it has two chains that share nobody, everyone whom it criticizes has been asked to respond, and a checker, the editor and, for a serious allegation, a lawyer have signed it. A sentence **may air** when it has claims and all of them are cleared. NOTES.md has the finer rules.

## One person under two numbers

The editor can mark two sources as one person, who then counts once for everyone. Only the editor's `chains` and `explanation` use a mark on a confidential source. Everyone else, including that source's reporter, gets the ones that they would if each confidential source were a person apart. Named sources who are one person stay one person. If those chains aren't as many as `independent_chains`, or with every mark counted they no longer stand or they share a person, the reader gets no chains and the one line "Ask the editor about this count."

**The limit:** the count, what follows from it (such as `needs`, sign-offs and what may air) and that line can still hint at a mark.

## Running it

    stet build
    MANAGER_NAME=manager MANAGER_PASSWORD='a long password' tmp/main

It listens on `HOST` and `PORT` (127.0.0.1:8080), and saves in the folder `DATA` (data/). Those files aren't encrypted, so whoever can read them can read the confidential names.

This uses curl and jq, in another shell:

```sh
api() { curl -s -X "$2" "127.0.0.1:8080$3" -H "Authorization: Bearer $(echo "$1" | jq -r .token)" --json "$4"; }
enter() { curl -s "127.0.0.1:8080/$1" --json '{"name":"'$2'","password":"a long password"}'; }
id_of() { echo "$1" | jq -r .id; }

manager=$(enter login manager); rita=$(enter join rita); cal=$(enter join cal); eda=$(enter join eda)
api "$manager" PUT /staff/$(id_of "$rita") '{"role":"reporter"}'
api "$manager" PUT /staff/$(id_of "$cal") '{"role":"checker"}'
api "$manager" PUT /staff/$(id_of "$eda") '{"role":"editor"}'

story=/investigations/$(api "$rita" POST /investigations '{"title":"Bridges","editor":"'$(id_of "$eda")'"}' | jq -r .id)
api "$rita" PUT $story/team/$(id_of "$cal")
sentence=$story/sentences/$(api "$rita" POST $story/sentences '{"text":"The bridge failed its inspection."}' | jq -r .id)
claim=$story/claims/$(api "$rita" POST $sentence/claims '{"text":"It failed.","is_serious":false}' | jq -r .id)

api "$rita" POST $story/sources '{"name":"Dana Voss","is_confidential":true}'
api "$rita" POST $story/sources '{"name":"Al Reyes","is_confidential":false}'
api "$rita" PUT $claim/accounts/1 '{"is_interviewed":true,"knowledge":"firsthand"}'
api "$rita" PUT $claim/accounts/2 '{"is_interviewed":true,"knowledge":{"heard_from":[1]}}'
api "$cal" GET $claim | jq -r '.support.explanation[]'
# We interviewed Confidential source 1, who knows it firsthand.
# Al Reyes adds no chain: their account meets a counted chain at Confidential source 1.

api "$rita" POST $story/sources '{"name":"The inspection report","is_confidential":false}'
api "$rita" PUT $claim/accounts/3 '{"is_interviewed":true,"knowledge":"firsthand"}'
api "$cal" PUT $claim/sign-off '{"revision":4}'
api "$eda" PUT $claim/sign-off '{"revision":4}'
api "$cal" GET $story/may-air    # The sentence is listed.

api "$rita" POST $story/sources/1/retraction
api "$cal" GET $story/may-air    # {"sentences":[],"held":1}
```

## Routes

Bodies are JSON, and a refusal is `{"error": CODE, "message": …}`. A write to the staff or an investigation may carry an `Idempotency-Key` header, which makes it safe to send again. Text for the team that has a confidential name which the writer knows gets 409 `names_source`, unless the request has `?allow_names=true`. That includes the name of a source who isn't confidential.

| Route | Who | Body, or what it returns |
|-|-|-|
| `POST /join`, `POST /login` | anyone | `name`, `password`. Returns an `id` and a bearer `token` |
| `POST /logout` | anyone signed in | |
| `GET /healthz` | anyone | |
| `GET /staff` | staff, manager | Each one's id, name and role |
| `PUT`, `DELETE /staff/:member` | manager | `role`: `reporter`, `checker`, `editor` or `lawyer` |
| `GET /investigations` | anyone signed in | Those that the caller is on |
| `POST /investigations` | reporter | `title`, `editor` |
| `GET /investigations/:id` | team | The script, and what each claim still `needs` |

The rest are under `/investigations/:id`, and only for its team.

| Route | Who | Body, or what it returns |
|-|-|-|
| `GET /may-air` | team | The sentences that may air, in order |
| `GET /team` | team | Each one's id, name and role |
| `PUT /team/:member` | reporter, editor | |
| `DELETE /team/:member` | editor | |
| `PUT /editor` | editor, or a reporter if there's none | `editor` |
| `POST /sentences` | reporter | `text` |
| `PUT`, `DELETE /sentences/:sentence` | reporter | `text` |
| `PUT /order` | reporter | `sentences`: all of their ids |
| `GET /sources` | team | The editor also gets each one's `namesakes` and `person` |
| `POST /sources` | reporter | `name`, `is_confidential` |
| `PUT /sources/:source` | its reporter, editor | `name`, `is_confidential` |
| `POST /sources/:source/same-person` | editor | `other`: a source who is the same person |
| `POST /sources/:source/retraction` | reporter\*, editor | Takes back all that they said. Returns `reopened_claims` |
| `POST /sentences/:sentence/claims` | reporter | `text`, `is_serious` |
| `GET /claims/:claim` | team | Its `revision`, `needs`, `support`, `accounts`, `criticized` and `sign_offs` |
| `PUT`, `DELETE /claims/:claim` | reporter | `text`. A claim with a retracted account can't be deleted, and nor can its sentence |
| `PUT /claims/:claim/seriousness` | team to raise, editor to lower | `is_serious` |
| `PUT`, `DELETE /claims/:claim/accounts/:source` | reporter\* | `is_interviewed`, `knowledge`: `"firsthand"` or `{"heard_from": [1, 2]}` |
| `POST /claims/:claim/accounts/:source/retraction` | reporter\*, editor | Takes back this claim. Returns `reopened_claims` |
| `POST /claims/:claim/criticized` | reporter | `name` |
| `DELETE /claims/:claim/criticized/:party` | reporter | |
| `PUT /claims/:claim/criticized/:party/request`, `…/response` | reporter | `text` |
| `PUT`, `DELETE /claims/:claim/sign-off` | checker, editor, lawyer | `revision`: the one that was read |

\* For a confidential source, only their own reporter.

## What's proved, and what isn't

**Proved**
- The function that decides whether a sentence may air says yes exactly when the conditions at the top of this page hold, for the claims that it's given and the chains that were found. Fetching a sentence's claims and sending the list are only tested.
- A cleared claim has firsthand accounts from two sources that aren't marked as one person, and neither account has been retracted. Loading an investigation's sources for the count overlooks no retraction and no such mark.
- The function that explains a claim gives the count with every mark, and only chains that stand and share no person with every mark counted. Any chains that it gives are the ones found from the reader's own list of who is who, and for anyone but the editor, that list has each confidential source as a person apart. Passing it the right lists, its words, and when it says to ask the editor are only tested.
- A sign-off is always for a claim's current revision. Any change to the claim's own text, seriousness, accounts or criticized parties makes a new revision, apart from a retraction.
- A source's stored name is read by one function, which gives a confidential one only to its reporter or the designated editor. That trusts sign-in and the store, and doesn't follow a name once it's been read.

**Checked at run time**
- On every count, that each chain is real, has nobody who retracted, and shares nobody with another.
- On every change, the rules in src/rules.stet. Among them: no claim stays signed without enough support, people sign only as themselves, a reworded sentence is signed again, and only its team changes an investigation.

**Only tested**
- That the count is the largest possible, against a search of every choice of chains.
- That replies and explanations to everyone else are the same whatever a confidential source's name is.
- That a mark on a confidential source changes the chains and explanations of anyone but the editor only to "Ask the editor about this count.", on drawn stories.
- That no route lets a writer show the team a confidential name that they know without insisting, and that sources are refused just when they should be.
- Which role may use each route, that teams can't read each other's work, and that a retraction holds through races, crashes and disk faults.
- The largest investigation, in slow/largest.stet. It runs the server at `PROGRAM`, with a free `PORT` and that port's `URL`, in an empty folder.
