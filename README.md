# Flood Paths Aboard

Bulkheads are meant to keep a leak in one compartment of a vessel, but small holes and doors let the
water through. This HTTP service follows those openings. It tells an owner how high the water must
rise to reach essential machinery, which single repair helps most, and which openings to seal
together to keep the machinery dry.

Surveyors record the compartments and openings, and boatyards report repairs. The vessel is taken to
be level, and every height is in whole millimeters above its baseline. The data is kept in Postgres.

Try [a small survey](#a-small-survey) first. The [reference](#reference) comes after it. Before you
rely on an answer, read the [warnings](#warnings) and
[what is proved](#what-is-proved-and-what-is-only-tested).

## A small survey
You need Stet, Postgres 14 or later, and curl 7.82 or later. This command starts the service at
127.0.0.1:8080, on a development database:

```sh
ADMIN_TOKEN=choose-a-long-secret stet run
```

Run the rest in a second terminal. The ids below assume that the database is new. First the admin
adds an owner and a surveyor, who become accounts 2 and 3, and gives each a token.

```sh
api() { curl -s -X "$2" "127.0.0.1:8080$3" -H "Authorization: Bearer $1" --json "${4-}"; echo; }
join() {
  api choose-a-long-secret POST /accounts "{\"name\":\"$2\",\"role\":\"$3\"}" > /dev/null
  api choose-a-long-secret POST "/accounts/$1/token" | cut -d'"' -f4
}
owner=$(join 2 Aroha owner)
surveyor=$(join 3 Sam surveyor)
```

The owner registers a vessel and engages the surveyor. The surveyor records a hold and an engine
room, and the two openings between them. An opening's height is that of its lowest edge.

```sh
api $owner POST /vessels '{"name":"Tui"}'
api $owner PUT /vessels/1/parties/3
api $surveyor POST /vessels/1/compartments '{"name":"Hold"}'
api $surveyor POST /vessels/1/compartments '{"name":"Engine room","essential_machinery":"Engine"}'
api $surveyor POST /vessels/1/openings \
  '{"name":"Cable hole","kind":"hole","compartment_a":1,"compartment_b":2,"height_mm":400}'
api $surveyor POST /vessels/1/openings \
  '{"name":"Aft door","kind":"door","compartment_a":1,"compartment_b":2,"height_mm":1500}'
```

### Where would a leak spread?
The *findings* say how high the water must rise to reach each other compartment. Here the leak is in
compartment 1, the hold.

```sh
api $owner GET '/vessels/1/findings?leak=1'
```
```json
{"leak":1,"water_mm":null,"compartments":[
  {"compartment_id":2,"name":"Engine room","essential_machinery":"Engine","flood_height_mm":400,
   "floods":null,"path":[{"opening_id":1,"height_mm":400,"into_compartment_id":2}]}]}
```

The engine room floods once the water reaches 400 mm, through opening 1, the cable hole. `water_mm`
and `floods` are null because the surveyor hasn't said how high the water could really get.

### Which repair helps most?
The *ranking* says what sealing each opening alone would gain, and puts the best first.

```sh
api $owner GET '/vessels/1/ranking?leak=1'
```
```json
{"leak":1,"water_mm":null,"repairs":[
  {"opening_id":1,"name":"Cable hole","height_mm":400,"gain":{"threats_removed":0,"rise_mm":1100}},
  {"opening_id":2,"name":"Aft door","height_mm":1500,"gain":{"threats_removed":0,"rise_mm":0}}]}
```

With the cable hole sealed, the water would have to rise 1,100 mm further. That wouldn't remove the
threat to the engine, because a door that nobody has inspected counts as open.

### What would keep the engine dry?
The *plan* lists the least work that keeps the machinery dry up to some height, here 1,800 mm.

```sh
api $owner GET '/vessels/1/plan?leak=1&water_mm=1800'
```
```json
{"leak":1,"water_mm":1800,"jobs":[
  {"opening_id":1,"name":"Cable hole","compartment_a":1,"compartment_b":2,"height_mm":400,
   "job":"repair"},
  {"opening_id":2,"name":"Aft door","compartment_a":1,"compartment_b":2,"height_mm":1500,
   "job":"inspect"}],
 "still_floods":[]}
```

The hole has to be repaired, and the door has to be inspected and found watertight.

### Making a repair
The owner engages a boatyard, which reports its repair. The findings only change once a surveyor has
verified it.

```sh
yard=$(join 4 Westhaven boatyard)
api $owner PUT /vessels/1/parties/4
api $yard POST /vessels/1/repairs '{"opening_id":1,"description":"Fitted a gland"}'
api $surveyor POST /vessels/1/repairs/1/verify
api $owner GET '/vessels/1/findings?leak=1'
```

The last reply says that the engine room now floods at 1,500 mm, through the door.

```json
{"leak":1,"water_mm":null,"compartments":[
  {"compartment_id":2,"name":"Engine room","essential_machinery":"Engine","flood_height_mm":1500,
   "floods":null,"path":[{"opening_id":2,"height_mm":1500,"into_compartment_id":2}]}]}
```

## Reference
### Settings
`stet release` builds the service into out/. That program reads DATABASE_URL, ADMIN_TOKEN (16 bytes
or more), HOST, PORT and HOSTS (the names that it answers to), and creates its own tables.

### Routes
| Route | Who | Body |
|-|-|-|
| `GET`, `POST /accounts` | admin | `name`, `role` (`owner`, `surveyor`, `boatyard` or `admin`) |
| `POST /accounts/:id/token` | admin | None. The account's last token stops working. Account 1 gets 409: change ADMIN_TOKEN instead |
| `GET /directory` | any account | None. It lists the surveyors and boatyards |
| `GET /vessels` | any account | None. It lists the caller's vessels |
| `POST /vessels` | an owner | `name` |
| `GET /healthz` | anyone | |

The rest are under `/vessels/:vessel`. A *party* is its owner, or anyone they've engaged.

| Route | Who | Body |
|-|-|-|
| `GET /parties`, `/compartments`, `/openings`, `/repairs?status=`, `/water` | any party | |
| `PUT`, `DELETE /parties/:account` | owner | |
| `POST /compartments`, `PATCH`, `DELETE /compartments/:id` | surveyor | `name`, and `essential_machinery` if it holds any |
| `POST /openings` | surveyor | `name`, `kind` (`hole` or `door`), `compartment_a`, `compartment_b`, `height_mm` |
| `PATCH`, `DELETE /openings/:id` | surveyor | `name`, `height_mm` |
| `POST /openings/:id/inspection` | surveyor | `found` (`open` or `watertight`) |
| `POST /copy` | surveyor | `from`, the id of the vessel to copy |
| `PUT`, `DELETE /water` | surveyor | To set it, `height_mm` |
| `POST /repairs` | boatyard | `opening_id`, `description` |
| `POST /repairs/:id/verify`, `/repairs/:id/reject` | surveyor | To reject, `because` |
| `GET /findings?leak=COMPARTMENT_ID` | any party | |
| `GET /ranking`, `/ranking?leak=COMPARTMENT_ID` | any party | |
| `GET /plan`, with an optional `leak` and `water_mm` | any party | |

A list has up to 500 `items`, or fewer with `?limit=`. To get the rest, pass its `next` as
`?after=`.

A write that's sent again with the same `Idempotency-Key` header is only done once, apart from
replacing a token. A key is remembered for a day, and a repeat after that is done again.

### The water height and the three reports
**The water height** is the highest that water could stand inside the vessel, as its surveyor
judges. Water passes an opening that's at or below it. `/water` gives its `height_mm`, `set_by` and
`set_at`, and the findings and the ranking give it as `water_mm`. All are null until it's set.

**Findings** list every other compartment, the first to flood first. Its `flood_height_mm` is null
if it stays dry. One that holds essential machinery also has the `path` that the water takes.
`floods` says whether the flood height is at or below the water height, and is null without one.

**The ranking** lists each opening that lets water through, with what sealing it alone would gain.
A *threat* is a leak in one compartment that can reach essential machinery in another. Repairs rank
by `threats_removed`, and then by `rise_mm`, the total rise in the remaining threats' flood heights.
Without `leak`, it counts a leak in each compartment. With a water height, only the threats at or
below it count, so a repair that lifts one above it removes it.

**The plan** lists the openings that must all become watertight to leave no threat at or below the
water height. It covers the `leak` that's named, or else a leak in any one compartment. Of the plans
that would do, it has the fewest `repair` jobs, then the fewest jobs, and then the fewest
compartments that still flood.
- `jobs` has the lowest opening first. Its `job` is `verify` if a repair of it is waiting for a
  decision, or else `inspect` if it's an uninspected door, and otherwise `repair`.
- `still_floods` has the other compartments that the leak would flood afterward, and is null without
  `leak`.
- `water_mm` in the query tries another height, and saves nothing. With neither that nor a saved
  height, the plan gets 409 `no_water_height`.

### Inspections and repairs
A *door* is anything that's made to be shut, such as a hatch or a valve. It starts as uninspected,
and a surveyor's inspection is enough to make it watertight. A *hole* starts as open, and needs a
verified repair.

An inspection that finds an opening open also rejects its waiting repair, so the yard can report
a new one. The inspector and the inspection's time are the decision's, and `rejected_because` is
"Found open at inspection". Finding a door watertight leaves its repair waiting.

A stored repair may still be waiting though its opening was found open after the report. The plan
lists it as `verify`, but verifying it gets 409 `found_open_since`. Reject it, or inspect again.

### Copying a survey
A copy starts a sister vessel's survey from another's. The sister gets every compartment and
opening, in the same order and under new ids, and the reply counts the `compartments` and
`openings`. Its holes start as open and its doors as uninspected, whatever was found or repaired in
the first vessel. It gets no repairs, and keeps its own name, parties and water height. The sister's
surveyor is refused for the first of these that applies, and nothing is saved:
- 400 if `from` is missing, isn't a whole number that fits in 64 bits, or is the sister itself
- 404 if it isn't a vessel that they're engaged for
- 409 `survey_exists` if the sister has a compartment
- 409 `name_taken` if the first vessel has stored twins. The message says which, so rename one.

### Compartments' names
A compartment's name has to differ from the others in its vessel. Two names are the same if they
differ only in:
- invisible characters that Unicode calls default-ignorable, such as a zero-width space
- upper and lower case
- white space at either end
- the length or kind of a run of white space inside them, such as a tab or a no-break space
- whether an accented letter was typed as one character or two.

Any other difference counts, including an accent. Letters that merely look alike, such as Latin and
Cyrillic "o", still differ. Recording or renaming a compartment to another's name gets 409
`name_taken`, with the other's id and name in the message, and nothing is saved. A compartment may
take another spelling of its own name. Names are kept and shown as typed.

One room under two different names, such as "Hold" and "Fish hold", can't be noticed. If its
openings are split between them, the findings and the plan miss the paths through it. The same goes
for twins that are already stored, such as "Hold" and "Hold ". They stay as two compartments, and
can be corrected, but any new name has to obey the rule.

### What a route doesn't take
A name in the query that the route doesn't know gets 400 `unknown_name`, with that name as its
`field`, as in a body. Only the plan takes `water_mm`. A route that takes no body gives 400 for one,
unless it's empty or an empty JSON object. Those two refusals come after the checks of who may call
the route, and don't apply to `/healthz`.

## Warnings
- **An unfinished survey can look like a safe vessel.** The reports only know what's been recorded.
  A compartment whose openings are missing is called dry, and an empty survey's plan has no jobs.
- **The reports leave out machinery in the leak's own compartment.** For a leak in the engine room,
  none of them mentions the engine, and a plan with no jobs doesn't mean that it's safe.
- **Without a water height, the ranking takes no account of how high water can really get.** So a
  repair that cuts off a pump at 9,000 mm ranks above one that lifts the engine room from 200 mm to
  8,000 mm. Both figures are in the reply.
- **The ranking weighs one repair at a time,** and all machinery counts alike. If water has several
  ways in, each may gain nothing alone, so ask for the plan.
- **One water height serves the whole vessel,** and a plan has no margin above it. An opening that's
  1 mm higher is left out.
- **A plan counts repairs, and doesn't price them.** It prefers any number of inspections and
  verifications to one repair. If a door is then found open, or a repair is rejected, the next plan
  may choose other openings.
- **No repair is partial.** A verified repair seals its opening. If a yard only raises a sill, the
  surveyor rejects the repair and corrects the opening's height.
- **A verification can't be withdrawn.** To undo a mistaken one, find the opening open. The repair
  stays `verified`, and removing its opening always gets 409 `has_verified_repair`.
- **Removing an opening removes its waiting and rejected repairs,** with what the yard wrote.
- **A correction leaves no history.** Changing 400 mm to 4,000 mm can empty the plan, and the owner
  can't see that it was changed, by whom, or from what.
- **A copy only knows the first vessel.** A hole that's only in the sister is missing from its
  findings until a surveyor records it, and nothing marks a survey as copied.
- **A copy may go between two owners.** A surveyor who's engaged by both can copy one's survey to
  the other's vessel, whose parties can then read it. The first owner isn't asked or told.
- **Accounts may share a name.** Check a surveyor's or a boatyard's id before you engage them.
- **Ids have gaps,** since they come from counters that all vessels share. A gap shows how many
  compartments, openings or repairs were added elsewhere, but not to which vessel, or what they say.
- **An account's rate of requests and a vessel's repairs are unlimited.** The largest findings are
  34 MB, so a party who asks for them and doesn't read them can hold a quarter of the server's
  memory. An admin issues every account, and can end its access by replacing its token.

## What's proved, and what isn't
**Proved of the findings,** for any compartments and openings that the calculation is given,
whenever it returns:
- Every other compartment is listed once, the first to flood first, and nothing else is listed.
- No path floods a compartment lower than its finding says, and no path at all reaches one that's
  called dry.
- Each flood height is exactly the highest opening of a real path, and for essential machinery that
  path is the one shown.
- A path may use any opening that isn't watertight, so an uninspected door counts as open.
- `floods` is true exactly if the flood height is at or below the water height, and is null if
  there's none.

**Proved of the ranking,** on the same terms:
- It lists each opening that isn't watertight once, and no other.
- Each gain is exactly the difference between the findings with that opening and without it: the
  threats that are gone, and the total rise in the rest. With a water height, only the threats at or
  below it count. No repair lowers a flood height.
- No repair ranks below one that gains less. Ties go to the lower opening, then the earlier record.

**Proved of the plan,** on the same terms:
- Once all its openings are watertight, no leak that it covers reaches essential machinery in
  another compartment at its water height.
- No other set of openings that would do so needs fewer repairs, or as many repairs and fewer jobs.
  For a named leak, no set that ties on both keeps a compartment dry that this plan lets flood.
- `still_floods` has exactly the other compartments that the leak would then flood.
- Each job shows its opening as recorded, with the right `job`. The lowest comes first, and then the
  earlier record.

For a named leak, a library searches for where to stop the water, and its answer is checked on every
call. What's proved is that an answer which passes gives such a plan. That it always passes is only
tested, and one that didn't would get a 500.

**Proved of the routes,** as to which steps they take, but not what each step's SQL does:
- Only inspecting an opening, or verifying its repair, takes the step that sets its condition. An
  inspection sets what the surveyor found.
- No opening is saved as found open unless the same transaction has looked for a waiting repair, and
  rejected any that it found. That it finds the right one is only tested.
- The only other steps that write an opening are recording, correcting, copying and removing it. A
  correction keeps its condition, and reporting or rejecting a repair doesn't write it at all.
- Only the steps that set and clear the water height write it.
- The findings and the ranking don't read repairs.
- The only steps that write a compartment are recording, correcting, copying and removing it. A new
  or changed name goes through the check for a taken name, and a copy's names through the check for
  twins.
- A copy adds nothing until it has passed the check that the sister is empty. It fails if adding
  either its compartments or its openings does.
- No copied opening starts as watertight.
- The step that saves a copy's openings keeps all that it's given, in order, with the same names,
  kinds and heights. That the sister gets each of the first vessel's openings exactly once is only
  tested.

**Where the proofs stop.**
- The findings, the ranking and the plan are proved for what they're given. Reading the survey,
  handing it over whole with the right leak and water height, and writing the reply are only tested.
- No proof rules out a panic or a time limit, which gets a 500 and no answer.
- The checks for a taken name, for twins and for an empty sister are proved to be made. That they
  give the right answer is only tested.
- The proofs don't rule out every extra step in a route. For example, it's only tested that a copy
  leaves the sister's water height alone. Nor do they say which URL leads to which route.
- The routes' proofs trust src/access.stet to name the right tables, and wouldn't cover a new
  function there that reached every vessel's rows.

**Checked as it runs:**
- By the database, at each commit: a hole only becomes watertight in the transaction that verifies a
  repair of it, so an old repair can't close it again. Verifying a repair leaves its opening
  watertight. Only a surveyor's account can be named as deciding a repair, and a decision is final.
- By the database: no token is stored for the first admin.
- On each verification: the opening's latest inspection didn't find it open after the report.
- On each signed-in request: its token is still the account's once the body has arrived.
- By the ranking, on each call: the compartments and openings come in order of id, with no repeats.
  The plan checks that of the openings.

**Only tested:**
- Reading the survey, what each statement saves, and writing the replies. The server is compared
  with a plain model after each step of drawn runs of recording, inspecting, correcting, removing,
  repairing and setting the water height, on a vessel of four compartments.
- Which water height a plan uses, which repairs it finds waiting, and the order of `still_floods`.
- That a new door is saved as uninspected, and that valid requests are accepted.
- That every route refuses a body or a query name that it doesn't take, after the checks of who is
  calling, and saves nothing.
- That no repair seals an opening which was found open after its report, in the drawn runs and in
  races with a verification and a report.
- Which names count as the same, in drawn runs of recording, renaming and removing compartments, and
  that stored twins keep their findings and ranking.
- That writes to a vessel take turns, by races between two surveyors: for a name, for the last
  compartment, over an opening's compartment, and over a repair, an inspection or the water height.
- A crash during a verification, an inspection or a copy, which is saved whole or not at all.
- That a copy has every compartment, with its essential machinery, and that each copied opening
  joins the right two.
- That a copy has the first vessel's survey as it was at one moment, and that neither the copy nor
  later work changes the other vessel. Each drawn run ends with a copy, and goes on in the sister.
  Copies also race each other, a new compartment, a change to the first vessel and a dismissal.
- Who may see and change what, on every route, and that no reply to an outsider depends on what a
  survey says. That leaves out how long a reply takes, and the gaps between ids (see Warnings).
- That each account has one working token, that no route serves one that was replaced while the
  request was on its way, and that nothing is saved under it afterward.
- The largest vessel, whose findings and ranking each take about 0.1 s, and its plan under that. The
  test allows a plan 2 seconds. Checking a name against its 1,000 compartments takes about 10 ms, or
  0.1 s if their names are built to be slow to compare. Copying it takes under a second, and the
  test allows 5. That test needs `psql` on the PATH.
