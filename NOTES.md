# Notes

## Rules that must always hold
1. A compartment never floods lower than I'm told, and one that's called dry can't be reached at all.
2. Every path that I'm shown is real, and its flood height is exactly its highest opening.
3. A door that nobody has inspected counts as open.
4. A repair changes my findings only after a surveyor has verified it.
5. A repair gains what the ranking says it does, counting only the threats at or below any water
   height, and none ranks below one that gains less.
6. Only my vessel's owner and the people they've engaged see it, and only its surveyors change the
   survey or the water height.
7. My account has one token at a time. Once it's replaced, nothing more is saved under the old one.
8. No request gives a compartment the same name as another in its vessel.
9. Every survey that's already stored still opens, with the same findings, ranking and plan.
10. Writes to one vessel take turns, whoever sends them, so all these rules hold when several people
    work at once.
11. Once every opening in my plan is watertight, no leak that it covers reaches essential machinery
    in another compartment at its water height.
12. No other plan that would do so needs fewer repairs, or as many repairs and fewer jobs.
13. A copy is saved whole or not at all, and never on top of a survey that's already begun.
14. Copying changes nothing in the first vessel, and later work on either vessel changes nothing in
    the other.
15. A request with a body or a query name that its route doesn't take is refused, and saves nothing.
16. Once I find an opening open, no repair that was reported before then can seal it.

## Other rules
These are the ones that neither SPEC.md nor README.md gives.

**Water**
- Water passes both ways through an opening. Only openings decide a flood height, so volumes, flow
  rates and the heights of floors and machinery play no part. The sea isn't a compartment.
- If paths tie, one of them is shown, and always the same one for the same survey.
- Only the latest water height is kept. Setting the same one again renews `set_by` and `set_at`.

**The survey**
- A surveyor's latest word on an opening stands, whether that's an inspection or a verification.
  Only the latest inspector and time are kept. A repaired hole that's found open needs a new repair.
- A repair can only be reported for an opening that lets water through, and one at a time.
- An opening's kind and compartments can't be corrected, so remove it and record it again.
- A compartment can't be removed while it has openings.
- Other people's work on a vessel doesn't wait while it's being copied to a sister.

**Names**
- Case follows Unicode's default rules, in every language. So "Straße", "STRASSE" and "Strasse" are
  one name, and Turkish "Işık" and "IŞIK" are two.
- A zero-width space isn't white space, so it doesn't part two words.
- A name is blank, and gets 400, if it has nothing but white space, U+200B to U+200D, U+2060 and
  U+FEFF. One of other invisible characters, such as a soft hyphen, is accepted, and is the same as
  any other such name.
- If stored twins both have a name that's refused, the reply gives the earlier one.

**Accounts**
- An account has one role for good, and a vessel one owner. An admin sees no vessel.
- Someone who isn't a party to a vessel gets 404, and a party in the wrong role gets 403.
- What a dismissed party recorded or reported stays.

**Sizes and refusals**
- Heights are within 1,000,000 mm of the baseline, above or below. Names have up to 200 characters,
  and a repair's texts up to 4,000. An owner has up to 1,000 vessels, and a vessel up to 1,000
  compartments and 10,000 openings. One more gets 409.
- A taken name gets `name_taken` even if the vessel is also full.
- A plan's bad `leak` gets its 400 or 404 even if there's also no water height.
- `POST /vessels` refuses a reused `Idempotency-Key` before it looks at the role, the query or the
  body. Someone who isn't an owner gets 400 for a bad body, and otherwise 403.
- `/healthz` stays 200 while the database is down and other routes get 503.
