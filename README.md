# Flood Paths Aboard

Bulkheads are meant to keep a leak in one compartment of a vessel, but small holes and doors let the
water through. This HTTP service follows those openings. It tells an owner how high the water must
rise to reach essential machinery, which single repair helps most, and which openings to seal
together to keep the machinery dry.

Surveyors record the compartments and openings, and boatyards report repairs. The vessel is taken to
be level, and every height is in whole millimeters above its baseline. The data is kept in Postgres.

Try [a small survey](#a-small-survey) first. The [reference](#reference) comes after it. Before you
rely on an answer, read the [warnings](#warnings) and
[what is proved](#what-is-proved-and-what-is-only-tested).

## A small survey
You need Stet, Postgres 14 or later, and curl 7.82 or later. This command starts the service at
127.0.0.1:8080, on a development database:

```sh
ADMIN_TOKEN=choose-a-long-secret stet run
```

Run the rest in a second terminal. The ids below assume that the database is new. First the admin
adds an owner and a surveyor, who become accounts 2 and 3, and gives each a token.

```sh
api() { curl -s -X "$2" "127.0.0.1:8080$3" -H "Authorization: Bearer $1" --json "${4-}"; echo; }
join() {
  api choose-a-long-secret POST /accounts "{\"name\":\"$2\",\"role\":\"$3\"}" > /dev/null
  api choose-a-long-secret POST "/accounts/$1/token" | cut -d'"' -f4
}
owner=$(join 2 Aroha owner)
surveyor=$(join 3 Sam surveyor)
```

The owner registers a vessel and engages the surveyor. The surveyor records a hold and an engine
room, and the two openings between them. An opening's height is that of its lowest edge.

```sh
api $owner POST /vessels '{"name":"Tui"}'
api $owner PUT /vessels/1/parties/3
api $surveyor POST /vessels/1/compartments '{"name":"Hold"}'
api $surveyor POST /vessels/1/compartments '{"name":"Engine room","essential_machinery":"Engine"}'
api $surveyor POST /vessels/1/openings \
  '{"name":"Cable hole","kind":"hole","compartment_a":1,"compartment_b":2,"height_mm":400}'
api $surveyor POST /vessels/1/openings \
  '{"name":"Aft door","kind":"door","compartment_a":1,"compartment_b":2,"height_mm":1500}'
```

### Where would a leak spread?
The *findings* say how high the water must rise to reach each other compartment. Here the leak is in
compartment 1, the hold.

```sh
api $owner GET '/vessels/1/findings?leak=1'
```
```json
{"leak":1,"water_mm":null,"compartments":[
  {"compartment_id":2,"name":"Engine room","essential_machinery":"Engine","flood_height_mm":400,
   "floods":null,"path":[{"opening_id":1,"height_mm":400,"into_compartment_id":2}]}]}
```

The engine room floods once the water reaches 400 mm, through opening 1, the cable hole. `water_mm`
and `floods` are null because the surveyor hasn't said how high the water could really get.

### Which repair helps most?
The *ranking* says what sealing each opening alone would gain, and puts the best first.

```sh
api $owner GET '/vessels/1/ranking?leak=1'
```
```json
{"leak":1,"water_mm":null,"repairs":[
  {"opening_id":1,"name":"Cable hole","height_mm":400,"gain":{"threats_removed":0,"rise_mm":1100}},
  {"opening_id":2,"name":"Aft door","height_mm":1500,"gain":{"threats_removed":0,"rise_mm":0}}]}
```

With the cable hole sealed, the water would have to rise 1,100 mm further. That wouldn't remove the
threat to the engine, because a door that nobody has inspected counts as open.

### What would keep the engine dry?
The *plan* lists the least work that keeps the machinery dry up to some height, here 1,800 mm.

```sh
api $owner GET '/vessels/1/plan?leak=1&water_mm=1800'
```
```json
{"leak":1,"water_mm":1800,"jobs":[
  {"opening_id":1,"name":"Cable hole","compartment_a":1,"compartment_b":2,"height_mm":400,
   "job":"repair"},
  {"opening_id":2,"name":"Aft door","compartment_a":1,"compartment_b":2,"height_mm":1500,
   "job":"inspect"}],
 "still_floods":[]}
```

The hole has to be repaired, and the door has to be inspected and found watertight.

### Making a repair
The owner engages a boatyard, which reports its repair. The findings only change once a surveyor has
verified it.

```sh
yard=$(join 4 Westhaven boatyard)
api $owner PUT /vessels/1/parties/4
api $yard POST /vessels/1/repairs '{"opening_id":1,"description":"Fitted a gland"}'
api $surveyor POST /vessels/1/repairs/1/verify
api $owner GET '/vessels/1/findings?leak=1'
```

The last reply says that the engine room now floods at 1,500 mm, through the door.

```json
{"leak":1,"water_mm":null,"compartments":[
  {"compartment_id":2,"name":"Engine room","essential_machinery":"Engine","flood_height_mm":1500,
   "floods":null,"path":[{"opening_id":2,"height_mm":1500,"into_compartment_id":2}]}]}
```

## Reference
### Settings
`stet release` builds the service into out/. That program reads DATABASE_URL, ADMIN_TOKEN (16 bytes
or more), HOST, PORT and HOSTS (the names that it answers to), and creates its own tables.

### Routes
| Route | Who | Body |
|-|-|-|
| `GET`, `POST /accounts` | admin | `name`, `role` (`owner`, `surveyor`, `boatyard` or `admin`) |
| `POST /accounts/:id/token` | admin | None. The account's last token stops working. Account 1 gets 409: change ADMIN_TOKEN instead |
| `GET /directory` | any account | None. It lists the surveyors and boatyards |
| `GET /vessels` | any account | None. It lists the caller's vessels |
| `POST /vessels` | an owner | `name` |
| `GET /healthz` | anyone | |

The rest are under `/vessels/:vessel`. A *party* is its owner, or anyone they've engaged.

| Route | Who | Body |
|-|-|-|
| `GET /parties`, `/compartments`, `/openings`, `/repairs?status=`, `/water` | any party | |
| `PUT`, `DELETE /parties/:account` | owner | |
| `POST /compartments`, `PATCH`, `DELETE /compartments/:id` | surveyor | `name`, and `essential_machinery` if it holds any |
| `POST /openings` | surveyor | `name`, `kind` (`hole` or `door`), `compartment_a`, `compartment_b`, `height_mm` |
| `PATCH`, `DELETE /openings/:id` | surveyor | `name`, `height_mm` |
| `POST /openings/:id/inspection` | surveyor | `found` (`open` or `watertight`) |
| `POST /copy` | surveyor | `from`, the id of the vessel to copy |
| `PUT`, `DELETE /water` | surveyor | To set it, `height_mm` |
| `POST /repairs` | boatyard | `opening_id`, `description` |
| `POST /repairs/:id/verify`, `/repairs/:id/reject` | surveyor | To reject, `because` |
| `GET /findings?leak=COMPARTMENT_ID` | any party | |
| `GET /ranking`, `/ranking?leak=COMPARTMENT_ID` | any party | |
| `GET /plan`, with an optional `leak` and `water_mm` | any party | |

A list has up to 500 `items`, or fewer with `?limit=`. To get the rest, pass its `next` as
`?after=`.

A write that's sent again with the same `Idempotency-Key` header is only done once, apart from
replacing a token. A key is remembered for a day, and a repeat after that is done again.

### The water height and the three reports
**The water height** is the highest that water could stand inside the vessel, as its surveyor
judges. Water passes an opening that's at or below it. `/water` gives its `height_mm`, `set_by` and
`set_at`, and the findings and the ranking give it as `water_mm`. All are null until it's set.

**Findings** list every other compartment, the first to flood first. Its `flood_height_mm` is null
if it stays dry. One that holds essential machinery also has the `path` that the water takes.
`floods` says whether the flood height is at or below the water height, and is null without one.

**The ranking** lists each opening that lets water through, with what sealing it alone would gain.
A *threat* is a leak in one compartment that can reach essential machinery in another. Repairs rank
by `threats_removed`, and then by `rise_mm`, the total rise in the remaining threats' flood heights.
Without `leak`, it counts a leak in each compartment. With a water height, only the threats at or
below it count, so a repair that lifts one above it removes it. Ties go to the lower opening, and
then to the earlier record.

**The plan** lists the openings that must all become watertight to leave no threat at or below the
water height. It covers the `leak` that's named, or else a leak in any one compartment. Of the plans
that would do, it has the fewest `repair` jobs, then the fewest jobs, and then the fewest
compartments that still flood.
- `jobs` has the lowest opening first, and then the earlier record. Its `job` is `verify` if a
  repair of it is waiting for a decision, or else `inspect` if it's an uninspected door, and
  otherwise `repair`.
- `still_floods` has the other compartments that the leak would flood afterward, and is null without
  `leak`.
- `water_mm` in the query tries another height, and saves nothing. With neither that nor a saved
  height, the plan gets 409 `no_water_height`.

### Inspections and repairs
A *door* is anything that's made to be shut, such as a hatch or a valve. It starts as uninspected,
and a surveyor's inspection is enough to make it watertight. A *hole* starts as open, and needs a
verified repair.

An inspection that finds an opening open also rejects its waiting repair, so the yard can report
a new one. The inspector and the inspection's time are the decision's, and `rejected_because` is
"Found open at inspection". Finding a door watertight leaves its repair waiting.

A stored repair may still be waiting though its opening was found open after the report. The plan
lists it as `verify`, but verifying it gets 409 `found_open_since`. Reject it, or inspect again.

### Compartments' names
A compartment's name has to differ from the others in its vessel. Two names are the same if they
differ only in:
- invisible characters that Unicode calls default-ignorable, such as a zero-width space
- upper and lower case
- white space at either end
- the length or kind of a run of white space inside them, such as a tab or a no-break space
- whether an accented letter was typed as one character or two.

Any other difference counts, including an accent. Letters that merely look alike, such as Latin and
Cyrillic "o", still differ. Recording or renaming a compartment to another's name gets 409
`name_taken`, with the other's id and name in the message, and nothing is saved. A compartment may
take another spelling of its own name. Names are kept and shown as typed.

One room under two different names, such as "Hold" and "Fish hold", can't be noticed. If its
openings are split between them, the findings and the plan miss the paths through it. The same goes
for twins that are already stored, such as "Hold" and "Hold ". They stay as two compartments, and
can be corrected, but any new name has to obey the rule.

### Copying a survey
A copy starts a sister vessel's survey from another's, as that stood at one moment. The sister gets
every compartment and opening, in the same order and under new ids, and the reply counts the
`compartments` and `openings`. Its holes start as open and its doors as uninspected, whatever was
found or repaired in the first vessel. It gets no repairs, and keeps its own name, parties and water
height. The sister's surveyor is refused for the first of these that applies, and nothing is saved:
- 400 if `from` is missing, isn't a whole number that fits in 64 bits, or is the sister itself
- 404 if it isn't a vessel that they're engaged for
- 409 `survey_exists` if the sister has a compartment
- 409 `name_taken` if the first vessel has stored twins. The message says which, so rename one.

### What a route doesn't take
A name in the query that the route doesn't know gets 400 `unknown_name`, with that name as its
`field`, as in a body. Only the plan takes `water_mm`. A route that takes no body gives 400 for one,
unless it's empty or an empty JSON object. Those two refusals come after the checks of who may call
the route, and don't apply to `/healthz`.

## Warnings
- **An unfinished survey can look like a safe vessel.** The reports only know what's been recorded.
  A compartment whose openings are missing is called dry, and an empty survey's plan has no jobs.
- **The reports leave out machinery in the leak's own compartment.** For a leak in the engine room,
  none of them mentions the engine, and a plan with no jobs doesn't mean that it's safe.
- **Without a water height, the ranking takes no account of how high water can really get.** So a
  repair that cuts off a pump at 9,000 mm ranks above one that lifts the engine room from 200 mm to
  8,000 mm. Both figures are in the reply.
- **The ranking weighs one repair at a time,** and all machinery counts alike. If water has several
  ways in, each may gain nothing alone, so ask for the plan.
- **One water height serves the whole vessel,** and a plan has no margin above it. An opening that's
  1 mm higher is left out.
- **A plan counts repairs, and doesn't price them.** It prefers any number of inspections and
  verifications to one repair. If a door is then found open, or a repair is rejected, the next plan
  may choose other openings.
- **No repair is partial.** A verified repair seals its opening. If a yard only raises a sill, the
  surveyor rejects the repair and corrects the opening's height.
- **A verification can't be withdrawn.** To undo a mistaken one, find the opening open. The repair
  stays `verified`, and removing its opening always gets 409 `has_verified_repair`.
- **Removing an opening removes its waiting and rejected repairs,** with what the yard wrote.
- **A correction leaves no history.** Changing 400 mm to 4,000 mm can empty the plan, and the owner
  can't see that it was changed, by whom, or from what.
- **A copy only knows the first vessel.** A hole that's only in the sister is missing from its
  findings until a surveyor records it, and nothing marks a survey as copied.
- **A copy may go between two owners.** A surveyor who's engaged by both can copy one's survey to
  the other's vessel, whose parties can then read it. The first owner isn't asked or told.
- **Accounts may share a name.** Check a surveyor's or a boatyard's id before you engage them.
- **Ids have gaps,** since they come from counters that all vessels share. A gap shows how many
  compartments, openings or repairs were added elsewhere, but not to which vessel, or what they say.
- **An account's rate of requests and a vessel's repairs are unlimited.** The largest findings are
  34 MB, so a party who asks for them and doesn't read them can hold a quarter of the server's
  memory. An admin issues every account, and can end its access by replacing its token.

## What is proved, and what is only tested
A proof covers every input, and a test covers only those that it tries. In short, the calculations
behind the findings, the ranking and the plan are proved for whatever survey they're given. Reading
that survey from the database, handing it over with the right leak and water height, and writing the
reply are only tested.

Each row is one of the rules that must always hold, which [NOTES.md](NOTES.md) gives in full.

| Rule | What is proved | What is only tested |
|-|-|-|
| 1. Nothing floods lower than the findings say. | **The calculation is proved.** No path reaches a compartment below its flood height, and none reaches a dry one. | The calculation gets the whole survey. |
| 2. Every path is real. | **The calculation is proved.** Each flood height is exactly the highest opening of a real path, which is the one shown for essential machinery. | The reply shows what was calculated. |
| 3. An uninspected door counts as open. | **The calculation is proved.** Water may use any opening that isn't watertight. | A new door is saved as uninspected. |
| 4. A repair counts only once it's verified. | **Part is proved.** Only an inspection or a verification takes the step that sets an opening's condition. The findings and the ranking don't read repairs. | Each step saves what it should. For a hole, the database also checks the rule at every commit. |
| 5. A repair gains what the ranking says. | **The calculation is proved.** Each gain is exactly the difference that sealing the opening makes to the threats at or below any water height. No repair ranks below one that gains less. | The calculation gets the saved water height. |
| 6. Only parties see a vessel, and only surveyors change its survey. | None of it is proved. | Every route keeps vessels apart and each role to its job. No reply to an outsider depends on a survey, apart from its timing and the gaps between ids. |
| 7. A replaced token saves nothing more. | None of it is proved. | Each account has one working token, and no route serves one that was replaced while its request was on the way. |
| 8. No request makes two compartments' names the same. | **Part is proved.** Every new, changed or copied name goes through a check. | The checks give the right answer. |
| 9. Stored surveys keep their reports. | None of it is proved. | An earlier build's survey, which has twins, keeps its findings and ranking through an upgrade. A stored repair keeps its job in the plan. |
| 10. Writes to a vessel take turns. | None of it is proved. | Two surveyors race over names, compartments, openings, inspections, repairs, copies and the water height. |
| 11. The plan keeps the machinery dry. | **The calculation is proved,** with the check described below. Once its openings are watertight, no leak that it covers reaches essential machinery in another compartment at its water height. | The calculation gets the right water height. |
| 12. No plan needs less work. | **The calculation is proved,** with the same check. No other plan that would do has fewer repairs, or as many repairs and fewer jobs. | The calculation is told which repairs are waiting. |
| 13. A copy is saved whole, and only to an empty vessel. | **Part is proved.** A copy adds nothing until it has passed the check for an empty sister, and fails if adding its compartments or its openings does. | That check gives the right answer, the sister gets the whole survey as it was at one moment, and a crash leaves all of it or none. |
| 14. A copy and its first vessel stay apart. | None of it is proved. | Neither copying nor later work changes the other vessel. |
| 15. A route refuses what it doesn't take. | None of it is proved. | Every route refuses stray bodies and query names, and saves nothing. |
| 16. An earlier repair can't seal an opening that's found open. | **Part is proved.** No opening is saved as found open unless the same transaction has looked for its waiting repair, and rejected any that it found. | The inspection finds the right repair, even in a race, and a stored repair that outlasted an inspection can't be verified. |

For a plan with a named leak, a library searches for where to stop the water, and its answer is
checked on every call. What's proved is that an answer which passes gives such a plan. That it
always passes is only tested, and one that didn't would get a 500.

### What else is proved
- The findings list every other compartment once, in the order that they flood, and `floods` follows
  the water height as the reference says.
- The ranking lists each opening that isn't watertight once, and no other. No repair lowers a flood
  height, and ties are broken as the reference says.
- The plan shows each opening as recorded, in order and with the right `job`. `still_floods` has
  exactly the other compartments that would flood. For a named leak, no plan that ties on repairs
  and jobs keeps one of them dry.
- An inspection sets the condition that the surveyor found, and a correction keeps it. Only setting
  and clearing the water height take the steps that write it.
- The step that saves a copy's openings keeps all that it's given, in order, with the same names,
  kinds and heights. None of them starts as watertight.

### Where the proofs stop
- No proof rules out a panic or a time limit, which gets a 500 and no answer.
- A proof about a route says which steps it takes, and not what their SQL does, or which URL leads
  to it. Nor does it rule out every extra step. For example, it's only tested that a copy leaves the
  sister's water height alone.
- The routes' proofs trust src/access.stet to name the right tables, and wouldn't cover a new
  function there that reached every vessel's rows.

### What is checked as it runs
- The database only lets a hole become watertight in the transaction that verifies a repair of it,
  and makes sure that a verification leaves its opening watertight. It also checks that only a
  surveyor decides a repair, that a decision is final, and that the first admin has no stored token.
- Each signed-in request's token is checked again once its body has arrived.
- The ranking checks that its compartments and openings come in order of id, with no repeats, as its
  proofs assume. The plan checks that of its openings.

### How it's tested
The tests run the real server on Postgres. They draw random runs of survey work on a vessel of four
compartments, and compare the server with a slow, plain model after each step. Others crash it
during a verification, an inspection or a copy.

A script, which needs `psql` on the PATH, tries the largest vessel. Its findings, ranking and plan
each take about 0.1 s or less, and copying it takes under a second. The script allows 2 seconds for
a plan and 5 for a copy.

To check everything, run `stet prove --thorough` and then `stet test --thorough --scripts`.
