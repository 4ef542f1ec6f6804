# Notes

## Open questions
- **Should a stored repair that outlasted a failed inspection be verifiable?** It has to keep its
  status, and its `verify` job in the plan (rule 9), but it mustn't seal the opening (rule 16). So
  verifying it gets 409 `found_open_since`, and it waits until it's rejected or found open again.

## Rules that must always hold
1. A compartment never floods lower than I'm told, and one that's called dry can't be reached at all.
2. Every path that I'm shown is real, and its flood height is exactly its highest opening.
3. A door that nobody has inspected counts as open.
4. A repair changes my findings only after a surveyor has verified it.
5. A repair gains what the ranking says it does, counting only the threats at or below any water
   height, and none ranks below one that gains less.
6. Only my vessel's owner and the people they've engaged see it, and only its surveyors change the
   survey or the water height.
7. My account has one token at a time. Once it's replaced, nothing more is saved under the old one.
8. No request gives a compartment the same name as another in its vessel, even when two surveyors
   work at once.
9. Every survey that's already stored still opens, with the same findings, ranking and plan.
10. Writes to one vessel take turns, whoever sends them.
11. Once every opening in my plan is watertight, no leak that it covers reaches essential machinery
    in another compartment at its water height.
12. No other plan that would do so needs fewer repairs, or as many repairs and fewer jobs.
13. A copy is saved whole or not at all, and never on top of a survey that's already begun.
14. Copying changes nothing in the first vessel, and later work on either vessel changes nothing in
    the other.
15. A request with a body or a query name that its route doesn't take is refused, and saves nothing.
16. Once I find an opening open, no repair that was reported before then can seal it, even when two
    surveyors work at once.

## Other rules
- Water passes both ways through an opening, at its height exactly. The sea isn't a compartment, and
  volumes and flow rates play no part.
- A compartment's flood height depends only on openings, and not on how high its floor or its
  machinery is.
- A door is anything that's made to be shut, such as a hatch or a valve. It starts as uninspected,
  and a surveyor's inspection alone can make it watertight. A hole starts as open, and needs a
  verified repair.
- A surveyor's latest word on an opening stands, whether that's an inspection or a verification.
  Only the latest inspector and time are kept. A repaired hole that's found open needs a new repair.
- A repair can only be reported for an opening that lets water through, and one at a time.
- An opening's kind and compartments can't be corrected, so remove it and record it again.
- A compartment can't be removed while it has openings.
- If stored twins both have a name that's refused, the reply gives the earlier one. A taken name
  gets `name_taken` even if the vessel is also full.
- Case follows Unicode's default rules, in every language. So "Straße", "STRASSE" and "Strasse" are
  one name, and Turkish "Işık" and "IŞIK" are two.
- A zero-width space isn't white space, so it doesn't part two words. A name of nothing but
  zero-width spaces is blank, and gets 400. One of other invisible characters, such as a soft
  hyphen, is accepted, and is the same as any other such name.
- If paths tie, one of them is shown, and always the same one for the same survey.
- Repairs that gain the same rank by the lower opening, and then by the earlier record. If two ways
  in are equally low, sealing either alone gains nothing.
- Only the latest water height is kept. Setting the same one again renews `set_by` and `set_at`.
- A plan's bad `leak` gets its 400 or 404 even if there's also no water height.
- A door that was found open is a `repair` in a plan, though an inspection can still close it.
- A `from` that the surveyor isn't engaged for gets the same 404 as one that doesn't exist (rule 6).
- A copy is of the first vessel as it stood at one moment, with its corrections. Other people's
  work on that vessel doesn't wait for the copy.
- A copied door is uninspected even if its original was found open, so a plan asks to inspect it.
- An account has one role for good, and a vessel one owner. An admin sees no vessel, but can issue
  any account's token.
- Someone who isn't a party to a vessel gets 404, and a party in the wrong role gets 403. What a
  dismissed party recorded or reported stays.
- Heights are within 1,000,000 mm of the baseline, above or below. Names have up to 200 characters,
  and a repair's texts up to 4,000. An owner has up to 1,000 vessels, and a vessel up to 1,000
  compartments and 10,000 openings. One more gets 409.
- `/healthz` says that the server is up. It stays 200 while the database is down and others get 503.
