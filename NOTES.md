# Notes

## Open questions
- **What is "protection gained"?** SPEC.md doesn't say. Today, cutting machinery off from a leak
  altogether beats any rise in its flood height, and all machinery counts alike. So a repair that
  cuts off a pump at 9,000 mm ranks above one that lifts the engine room from 200 mm to 8,000 mm.
  Both figures are in the reply. If water can never get as high as 9,000 mm, that order is wrong, and
  the service would need each vessel's depth.
- **Can a repair be partial?** Today a verified repair seals its opening. If a yard only raises a
  sill, the surveyor rejects the repair and corrects the opening's height.

## Rules that must always hold
1. A compartment never floods lower than I'm told, and one that's called dry can't be reached at all.
2. Every path that I'm shown is real, and its flood height is exactly its highest opening.
3. A door that nobody has inspected counts as open.
4. A repair changes my findings only after a surveyor has verified it.
5. A repair gains what the ranking says it does, and none ranks below one that gains less.
6. Only my vessel's owner and the people they've engaged see it, and only its surveyors change the survey.
