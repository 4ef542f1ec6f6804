// What an owner is told about a leak in one compartment.
import json { Json }
import ./flood { Reach, Step, flood_height, is_path }
import ./heights { dry, height_between }
import ./survey { Compartment, Height, Opening }

pub data Finding {
  compartment_id: Int,
  name: Text,
  essential_machinery: Text?,
  flood_height_mm: Height?,  // none if it stays dry
  floods: Bool?,             // none if there's no water height
  path: List<Step>?,         // only for essential machinery that the water reaches
}

pub Finding is Json { writes_null = true }

// No path floods the compartment lower than it says, and none at all reaches one that's called dry.
pub spec fn is_never_lower(openings: [Opening], leak: Int, finding: Finding) -> Bool {
  every path: List<Step> {
    if is_path(openings, leak, path, finding.compartment_id) {
      finding.flood_height_mm is some(height) and height <= flood_height(path)
    }
  }
}

pub spec fn floods_at(openings: [Opening], leak: Int, path: [Step], finding: Finding) -> Bool {
  is_path(openings, leak, path, finding.compartment_id)
    and finding.flood_height_mm is some(height)
    and height == flood_height(path)
}

// A height belongs to a real path, and for essential machinery that path is shown.
pub spec fn is_backed_by_a_path(openings: [Opening], leak: Int, finding: Finding) -> Bool {
  if finding.flood_height_mm is none { return finding.path is none }
  if finding.essential_machinery is none {
    return finding.path is none
      and any path: List<Step> { floods_at(openings, leak, path, finding) }
  }

  finding.path is some(shown) and floods_at(openings, leak, shown, finding)
}

// It floods exactly if the water stands at its flood height, or above.
pub spec fn says_if_it_floods(water_mm: Height?, finding: Finding) -> Bool {
  water = water_mm else return finding.floods is none
  finding.floods == some(finding.flood_height_mm is some(height) and height <= water)
}

pub spec fn is_about(finding: Finding, compartment: Compartment) -> Bool {
  finding.compartment_id == compartment.id
    and finding.name == compartment.name
    and finding.essential_machinery == compartment.essential_machinery
}

// The first to flood comes first, and the dry come last. Ties go by id.
pub spec fn may_precede(first: Finding, second: Finding) -> Bool {
  if first.flood_height_mm == second.flood_height_mm {
    return first.compartment_id <= second.compartment_id
  }

  earlier = first.flood_height_mm else return false
  later = second.flood_height_mm else return true
  earlier < later
}

// Returns a finding for each of the other compartments: the first to flood first, and the dry last.
pub fn for_leak(
  compartments: [Compartment],
  openings: [Opening],
  leak: Int,
  water_mm: Height?,
) -> List<Finding> {
  claim every finding in result { is_never_lower(openings, leak, finding) }
  claim every finding in result { is_backed_by_a_path(openings, leak, finding) }
  claim every finding in result { says_if_it_floods(water_mm, finding) }
  claim every compartment in compartments {
    compartment.id == leak or any finding in result { is_about(finding, compartment) }
  }

  // The ranking's gains are claimed in terms of this height.
  claim every finding in result {
    (finding.flood_height_mm else dry) == height_between(openings, leak, finding.compartment_id)
  }

  // None is listed twice, and nothing else is listed.
  claim every id: Int {
    result.count(finding => finding.compartment_id == id)
      == compartments.count(compartment => compartment.id == id and id != leak)
  }

  claim every finding in result {
    any compartment in compartments { is_about(finding, compartment) }
  }

  claim every i in 0..result.size {
    every j in i..result.size { may_precede(result[i], result[j]) }
  }

  reached = flood.spread(openings, leak)
  var findings = List<Finding>()
  for compartment in compartments {
    if compartment.id == leak { continue }

    finding = describe(compartment, reached, water_mm)
    prove is_never_lower(openings, leak, finding) by {
      prove every path: List<Step> {
        if is_path(openings, leak, path, compartment.id) {
          reached.has(compartment.id) and reached[compartment.id].height_mm <= flood_height(path)
        }
      } by {
        flood.no_path_is_lower(openings, leak, reached, path, compartment.id)
      }
    }

    prove if reached.get(compartment.id) is some(reach) {
      floods_at(openings, leak, reach.path, finding)
    }

    proof heights.is_what_spreads(openings, leak, reached, compartment.id)
    findings.push(finding)
  }

  findings.sort_by(
    finding => (
      finding.flood_height_mm is none,
      finding.flood_height_mm else 0,
      finding.compartment_id,
    )
  )
  findings
}

fn describe(compartment: Compartment, reached: Map<Int, Reach>, water_mm: Height?) -> Finding {
  reach = reached.get(compartment.id)
  Finding {
    compartment_id: compartment.id,
    name: compartment.name,
    essential_machinery: compartment.essential_machinery,
    flood_height_mm: reach?.height_mm,
    floods: water_mm.map(water => reach is some(wet) and wet.height_mm <= water),
    path: if compartment.is_essential() { reach?.path } else { none },
  }
}
