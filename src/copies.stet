// A surveyor starts a sister vessel's survey from a copy of the first vessel's.
import error
import json { Json }
import server/db { Tx }
import server/http
import server/verbs { Verbs }
import ./access { Bearer, Surveyor }
import ./compartments

pub fn add_routes(edit router: http.Router<Bearer>) {
  router.with_errors(compartments.quote_taken_name, group => {
    group.change("POST /vessels/:vessel/copy", copy_survey)
  })
}

data Source is Json { from: Int }
data Counts is Json { compartments: Int }

fn copy_survey(surveyor: Surveyor, edit tx: Tx, vessel: Int, source: Source) -> Counts {
  if source.from == vessel { fail error.bad_request("a vessel can't be copied to itself") }

  first = surveyor.party_to(edit tx, source.from)
  if has_begun(edit tx, surveyor) {
    fail error.conflict("this vessel's survey has already begun", code: "survey_exists")
  }

  originals = tx.all<compartments.Original>("select * from {first.compartments()} order by id")
  compartments.add_copies(edit tx, surveyor, originals)
  Counts { compartments: originals.size }
}

// The sister's lock keeps the answer true until the commit.
fn has_begun(edit tx: Tx, surveyor: Surveyor) -> Bool {
  tx.one<Int>("select id from {surveyor.party.compartments()} limit 1") is not none
}
