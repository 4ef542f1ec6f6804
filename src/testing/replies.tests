// Reads the server's replies into short forms that a test can compare.
import server/scenarios { Reply }

// What `/water` gives for a vessel that has no water height.
pub const no_water: Str = `{"height_mm":null,"set_by":null,"set_at":null}`

// A reply's status, and the code of a refusal, as in "201" or "409 over_quota".
pub fn outcome(reply: Reply) -> Text {
  if reply.status() < 400 { "{reply.status()}" } else { "{reply.status()} {reply.text_at("code")}" }
}

pub fn expect_name_taken(reply: Reply, by: Int, name: Str) {
  expect outcome(reply) == "409 name_taken"
  expect reply.text_at("error") == "compartment {by} is already named \"{name}\""
}

pub fn expect_unknown_name(reply: Reply, name: Str) {
  expect outcome(reply) == "400 unknown_name" and reply.text_at("field") == name
}

// ## The reports in short

// Calls `describe` with the path of each item of a reply's list.
fn lines<T: Owned>(reply: Reply, list: Str, describe: fn(Str) -> T) -> List<T> {
  List.filled_by(reply.int_at("{list}.size"), at => describe("{list}.{at}"))
}

pub fn flood_heights(findings: Reply) -> List<Text> {
  lines(findings, "compartments", it => {
    "{findings.text_at("{it}.name")} {findings.json_at("{it}.flood_height_mm")}"
  })
}

pub fn floods(findings: Reply) -> List<Text> {
  lines(
    findings,
    "compartments",
    it => "{findings.text_at("{it}.name")} {findings.json_at("{it}.floods")}",
  )
}

// Each repair's name, the threats that it removes, and its rise.
pub fn gains(ranking: Reply) -> List<Text> {
  lines(ranking, "repairs", it => {
    (removed, rise) =
      (ranking.int_at("{it}.gain.threats_removed"), ranking.int_at("{it}.gain.rise_mm"))
    "{ranking.text_at("{it}.name")} {removed} {rise}"
  })
}

pub fn jobs(plan: Reply) -> List<Text> {
  lines(plan, "jobs", it => "{plan.text_at("{it}.job")} {plan.text_at("{it}.name")}")
}

pub fn job_ids(plan: Reply) -> List<(Text, Int)> {
  lines(plan, "jobs", it => (plan.text_at("{it}.job"), plan.int_at("{it}.opening_id")))
}

pub fn still_floods(plan: Reply) -> List<Text> {
  lines(plan, "still_floods", it => plan.text_at("{it}.name"))
}
