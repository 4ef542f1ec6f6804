# Reviews

The owner has answered questions 1 to 13. The program was changed for 1, 2, 4 and 8. The rest stay
as they are, and README.md warns of them under Limits.

## 2027-01-08, at d6181da
**No bug found.**

### What I tried
All of it was against the running server, on a real Postgres.
- **Answers.** 200 random surveys of 40 steps, each copied to a sister part way, with many ties and
  the extreme heights. After every step the findings, both rankings and both plans matched a
  separate brute-force model.
- **The largest vessels.** Three at or just under the quotas, recorded by request: random openings,
  9,002 holes in one bulkhead, and every height tied. Two had the longest names. Each report and
  copy took under a second.
- **Odd input.** Quotes, control characters, NUL and emoji in names, and a copy of those that were
  accepted. 5,558 pairs of spellings against Python's Unicode rules. Bad numbers, bodies, queries
  and page cursors, and a full page of the longest repairs.
- **Strangers and repeats.** Each role against the order of a copy's refusals, another vessel's ids,
  a repeat after a dismissal, and 30 requests at once under one `Idempotency-Key`.
- **Races.** Two copies and a new compartment, a dismissal in the middle of a copy, and two admins
  replacing each other's tokens. Across two servers, one name twice, and verifying against rejecting.
- **Restarts.** Killing the server at ten moments during or just after a large copy left all of it
  or none, and the retry made exactly one copy.

### For the owner to decide
Each of these follows from README.md or NOTES.md, but could hurt a user. The worst is first.
1. **Should an invisible character make a name different?** "Hold", and "Hold" with a zero-width
   space after it, as pasted text can have, are both accepted and look alike. I put a 100 mm hole
   from the Forepeak to one, and a 200 mm hole from the other to the Engine room. For a Forepeak
   leak with water at 1,000 mm, the Engine room is called dry and the plan is empty.
2. **Should a repair still be verifiable once its opening has been found open?** A yard reported a
   door's repair, and a surveyor found the door watertight and later open. The plan still said
   `verify`. A second surveyor verified the old report with no warning, the Engine room became dry,
   and no record of the failed inspection was left. A hole's repair outlasts an inspection too.
3. **Should a surveyor be able to copy one owner's survey to another's vessel?** One who's engaged
   by both gets 200. The second owner, who gets 404 for the first vessel, can then read its
   compartments and openings in the copy. The first owner isn't asked or told.
4. **Should a query's unknown names be refused, as a body's are?** With water saved at 300 mm and an
   uninspected door to the Engine room at 400 mm, the findings with `water_mm=1000` say that it
   doesn't flood, and the plan with the misspelt `water=1000` has no jobs. Only `"water_mm":300` in
   the reply shows that the height was ignored.
5. **Should removing an opening erase a yard's reports?** It got 204, and took a waiting repair and
   all the rejected ones with it.
6. **Should the ranking need a water height?** Without one, cutting off a pump at 9,000 mm ranks
   above lifting the engine from 200 mm to 8,000 mm.
7. **Should one account's requests be limited?** While a surveyor sent 80 of the largest copies at
   once, another account's small read took up to 1.8 s. Twelve copies got 503, and saved nothing.
   250 unread requests for the largest findings held up no other account that I tried.

## 2027-01-08, at eb591ef
**No bug found.** The code is as in the review above, so I looked where that one didn't.

### What I tried
All of it was against the running server, on a real Postgres.
- **A failing database.** I cut its connections at random during 640 writes and 320 reports, and
  retried each write under its key. Each was saved once, including 17 whose first try was saved but
  got an error. No report was wrong, and the server recovered by itself from a full outage.
- **Reading during work.** 30,000 rankings and plans on two servers, while 11,700 writes added and
  removed compartments, doors and repairs. Also paging while each page's last row was removed.
- **Writes that wait their turn.** A verification behind a dismissal, behind its opening's removal,
  and while its token was replaced. Twelve requests at once for an owner's last five vessels.
- **Older data.** A survey with twins and repairs, recorded by the build at e8ce803, kept its
  findings and ranking through an upgrade, and through a dump and restore.
- **Slow cases.** Seven of the largest vessels, shaped to slow the searches: each report took under
  0.3 s. The largest copy took at most 1.1 s, with a million openings stored or with Postgres's
  statistics out of date. Twelve callers at once each got all 34 MB of the largest findings.
- **Corrections and repeats.** Empty, null and forbidden fields in a `PATCH`. One key from two
  surveyors, a key reused for another request, and a repeat after the work was undone. Ids spelled
  as `01` or `+1`, and a copy of names such as `NULL`, `\N` and `{a,b}`.

### For the owner to decide
These go on from the seven above. None breaks a stated rule, but each could hurt a user. The worst
is first.

8. **Should a verification with a body be refused?** A yard reported "Raised the sill to 600 mm" for
   a 400 mm hole, and the surveyor verified it with `{"height_mm":600}`. That got 200, the body was
   ignored and the hole was sealed. With water at 1,000 mm, the engine is now called dry and the
   plan is empty. A body of `{"because":"still leaks","found":"open"}` seals a hole too.
9. **Should a correction leave a record?** A surveyor changed the only hole into the engine room
   from 400 mm to 4,000 mm, as one extra zero would. With water at 1,000 mm, the plan became empty.
   The opening doesn't show the owner that it was changed, by whom, or from what.
10. **Should an unfinished survey look different from a safe vessel?** A vessel with nothing recorded
    gets a plan with no jobs. A leak in a compartment whose openings haven't been recorded yet
    leaves every other one dry.
11. **Should a leak's own machinery be mentioned?** For a leak in the engine room, the plan has no
    jobs, and neither it nor the findings mention the engine.
12. **Should two surveyors be able to have the same name?** The directory listed two called "Sam",
    who differ only by id. An owner who picks the wrong one lets a stranger change the survey.
13. **Should a mistaken verification be withdrawable?** An inspection reopens the hole, but the
    repair stays `verified`, and the opening can never be removed, even if it was recorded in error.
