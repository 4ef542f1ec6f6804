// The official findings, the ranking and the plan. They're worked out from one snapshot of the
// survey on each request, so they're never stale.
import error
import json { Json }
import server/db { Tx }
import server/http
import server/verbs { Verbs }
import ./access { Bearer, Party }
import ./findings { Finding }
import ./inputs { NoBody, Only }
import ./plan { Plan }
import ./ranking { Candidate }
import ./repairs
import ./survey { Compartment, Height, Opening }
import ./water

pub fn add_routes(edit router: http.Router<Bearer>) {
  // A vessel at its quotas takes about 80 ms, so a slow machine could pass the usual 250 ms limit.
  router.with(http.Options { cpu: 2s }, group => {
    group.query("GET /vessels/:vessel/findings", show_findings)
    group.query("GET /vessels/:vessel/ranking", show_ranking)
    group.query("GET /vessels/:vessel/plan", show_plan)
  })
}

data Survey { compartments: List<Compartment>, openings: List<Opening>, water_mm: Height? }

// The order settles ties between paths, so the same survey always gets the same answer.
fn load_survey(edit tx: Tx, party: Party) -> Survey {
  Survey {
    compartments: tx.all<Compartment>(
      "select id, name, essential_machinery from {party.compartments()} order by id"
    ),
    openings: tx.all<Opening>("""
      select id, name, compartment_a, compartment_b, height_mm, condition
      from {party.openings()} order by id
      """),
    water_mm: water.saved_height(edit tx, party),
  }
}

fn Survey.check_leak(self, leak: Int) {
  if not @compartments.any(compartment => compartment.id == leak) {
    fail error.not_found("the leak isn't in a compartment of this vessel")
  }
}

data FindingsQuery is http.Query { leak: Int }
data Findings { leak: Int, water_mm: Height?, compartments: List<Finding> }
Findings is Json { writes_null = true }

fn show_findings(
  party: Party,
  edit tx: Tx,
  _: Only<FindingsQuery>,
  query: FindingsQuery,
  _: NoBody,
) -> Findings {
  // A repair only counts through its opening's condition.
  claim never uses Party.repairs

  vessel = load_survey(edit tx, party)
  vessel.check_leak(query.leak)
  Findings {
    leak: query.leak,
    water_mm: vessel.water_mm,
    compartments: findings.for_leak(
      vessel.compartments, vessel.openings, query.leak, vessel.water_mm,
    ),
  }
}

// An empty `leak` is refused, so that a client's slip doesn't get the whole vessel's ranking.
data RankingQuery { leak: Int? = none }
RankingQuery is http.Query { null_is_none = false }

data Ranking { leak: Int?, water_mm: Height?, repairs: List<Candidate> }
Ranking is Json { writes_null = true }

fn show_ranking(
  party: Party,
  edit tx: Tx,
  _: Only<RankingQuery>,
  query: RankingQuery,
  _: NoBody,
) -> Ranking {
  // A repair only counts through its opening's condition.
  claim never uses Party.repairs

  vessel = load_survey(edit tx, party)
  if query.leak is some(leak) { vessel.check_leak(leak) }
  Ranking {
    leak: query.leak,
    water_mm: vessel.water_mm,
    repairs: ranking.rank(vessel.compartments, vessel.openings, query.leak, vessel.water_mm),
  }
}

// `water_mm` is a height to try in place of the saved one. Neither may be empty.
data PlanQuery { leak: Int? = none, water_mm: Height? = none }
PlanQuery is http.Query { null_is_none = false }

fn show_plan(party: Party, edit tx: Tx, _: Only<PlanQuery>, query: PlanQuery, _: NoBody) -> Plan {
  vessel = load_survey(edit tx, party)
  if query.leak is some(leak) { vessel.check_leak(leak) }
  water_mm = query.water_mm
    else vessel.water_mm
    else fail error.conflict(
      "the vessel has no water height, and none was given",
      code: "no_water_height",
    )

  waiting = repairs.waiting_openings(edit tx, party)
  plan.make(vessel.compartments, vessel.openings, waiting, query.leak, water_mm)
}
