// A trawler whose engine room has four ways in from the hold, so that no one repair protects it.
import json
import server/scenarios { Reply }
import ./scenes { Ship }

// `ids` has each compartment's and opening's id, by its name.
pub data Trawler { ship: Ship, ids: Map<Text, Int> }

pub fn add() -> Trawler {
  ship = scenes.add_ship("Trawler")
  var ids = Map<Text, Int>()
  for name in ["Forepeak", "Accommodation", "Hold"] { ids[name] = ship.add_compartment(name) }
  for name in ["Engine room", "Lazarette", "Wheelhouse"] {
    ids[name] = ship.add_compartment(name, "Machinery")
  }

  for (name, a, b, height_mm) in [
    ("Limber hole", "Forepeak", "Accommodation", 150),
    ("Forward door", "Accommodation", "Hold", 900),
    ("Pipe gap", "Hold", "Engine room", 300),
    ("Port cable", "Hold", "Engine room", 300),
    ("Starboard cable", "Hold", "Engine room", 320),
    ("Engine door", "Hold", "Engine room", 1_400),
    ("Shaft gland", "Engine room", "Lazarette", 450),
    ("Hydraulic line", "Engine room", "Lazarette", 1_700),
    ("Trunk", "Accommodation", "Wheelhouse", 5_200),
  ] {
    body = json.object()
      .put("name", name)
      .put("kind", if name.ends_with("door") { "door" } else { "hole" })
      .put("compartment_a", ids[a])
      .put("compartment_b", ids[b])
      .put("height_mm", height_mm)
      .finish()
    ids[name] = ship.surveyor.client.post("{ship.url}/openings", body).int_at("id")
  }

  Trawler { ship, ids }
}

// ## Replies in short

// Calls `describe` with the path of each item of a reply's list.
pub fn lines(reply: Reply, list: Str, describe: fn(Str) -> Text) -> List<Text> {
  List.filled_by(reply.int_at("{list}.size"), at => describe("{list}.{at}"))
}

pub fn floods(findings: Reply) -> List<Text> {
  lines(
    findings,
    "compartments",
    it => "{findings.text_at("{it}.name")} {findings.json_at("{it}.floods")}",
  )
}

// Each repair's name, the threats that it removes, and its rise.
pub fn gains(ranking: Reply) -> List<Text> {
  lines(ranking, "repairs", it => {
    (removed, rise) =
      (ranking.int_at("{it}.gain.threats_removed"), ranking.int_at("{it}.gain.rise_mm"))
    "{ranking.text_at("{it}.name")} {removed} {rise}"
  })
}

pub fn jobs(plan: Reply) -> List<Text> {
  lines(plan, "jobs", it => "{plan.text_at("{it}.job")} {plan.text_at("{it}.name")}")
}

pub fn still_floods(plan: Reply) -> List<Text> {
  lines(plan, "still_floods", it => plan.text_at("{it}.name"))
}
