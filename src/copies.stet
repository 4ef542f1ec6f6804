// A surveyor starts a sister vessel's survey from a copy of the first vessel's.
import error
import json { Json }
import sql { Row }
import server/db { Tx }
import server/http
import server/row
import server/verbs { Verbs }
import ./access { Bearer, Compartments, Openings, Party, Surveyor }
import ./compartments { Details }
import ./inputs { NoQuery }
import ./names
import ./openings { NewOpening, NewRow }
import ./refusals
import ./survey { Compartment }

pub fn add_routes(edit router: http.Router<Bearer>) {
  // Comparing 1,000 names can take 0.1 s, so a slow machine could pass the usual 250 ms limit.
  router.with(http.Options { cpu: 2s }, slow => {
    slow.with_errors(refusals.quote_taken_name, group => {
      group.change("POST /vessels/:vessel/copy", copy_survey)
    })
  })
}

data Source is Json { from: Int }
data Counts is Json { compartments: Int, openings: Int }

fn copy_survey(surveyor: Surveyor, edit tx: Tx, vessel: Int, _: NoQuery, source: Source) -> Counts {
  // Nothing is copied until the sister has been found empty.
  claim before add_compartments(_, _, _) { has_begun returned false }
  claim before add_openings(_, _, _, _) { has_begun returned false }

  // If either half fails, so does the request, and its transaction is rolled back.
  claim if succeeds { add_compartments returned _ and add_openings returned _ }

  if source.from == vessel { fail error.bad_request("a vessel can't be copied to itself") }

  first = surveyor.party_to(edit tx, source.from)
  if has_begun(edit tx, surveyor) {
    fail error.conflict("this vessel's survey has already begun", code: "survey_exists")
  }

  originals = read_originals(edit tx, first)
  new_ids = add_compartments(edit tx, surveyor, originals.compartments.value)
  add_openings(edit tx, surveyor, originals.openings.value, new_ids)
  Counts {
    compartments: originals.compartments.value.size,
    openings: originals.openings.value.size,
  }
}

// The sister's lock keeps the answer true until the commit.
fn has_begun(edit tx: Tx, surveyor: Surveyor) -> Bool {
  tx.one<Int>("select id from {surveyor.party.compartments()} limit 1") is not none
}

data Originals is Row {
  compartments: json.AsText<List<Compartment>>,
  openings: json.AsText<List<NewOpening>>,
}

// Work on the first vessel goes on meanwhile, so it takes a single statement to see both of its
// tables at the same moment.
fn read_originals(edit tx: Tx, first: Party) -> Originals {
  row.required(tx.one<Originals>("""
    select
      (select coalesce(json_agg(it order by it.id), '[]') from (
        select id, name, essential_machinery from {first.compartments()}) it) as compartments,
      (select coalesce(json_agg(it order by it.id), '[]') from (
        select id, name, kind, compartment_a, compartment_b, height_mm
        from {first.openings()}) it) as openings
    """))
}

// Returns each copy's id, by its original's. The surveyor's vessel has to be empty, since the names
// are only checked against each other.
fn add_compartments(edit tx: Tx, surveyor: Surveyor, originals: [Compartment]) -> Map<Int, Int> {
  // The names that are saved are exactly those that were checked.
  claim before Tx.insert_all<Compartments, sql.OneOwner, Details>(_, _, copies, _) {
    names.check_no_twins(originals) returned _
      and copies.size == originals.size
      and every at in 0..copies.size { copies[at].name == originals[at].name }
  }

  names.check_no_twins(originals)
  _ = tx.insert_all(
    surveyor.compartments(),
    originals.map(it => Details { name: it.name, essential_machinery: it.essential_machinery }),
  )

  // They were inserted in order, so their ids rise in that order.
  ids = tx.all<Int>("select id from {surveyor.party.compartments()} order by id")
  Map.of_pairs(List.filled_by(ids.size, at => (originals[at].id, ids[at])))
}

// `new_ids` has the id of each compartment's copy, by its original's.
fn add_openings(edit tx: Tx, surveyor: Surveyor, originals: [NewOpening], new_ids: Map<Int, Int>) {
  // Nobody has inspected or repaired a copy, so none keeps water out.
  claim before Tx.insert_all<Openings, sql.OneOwner, NewRow>(_, _, copies, _) {
    every it in copies { it.condition is not :watertight }
  }

  // Each opening is copied once, in order, and joins the copies of its compartments.
  claim before Tx.insert_all<Openings, sql.OneOwner, NewRow>(_, _, copies, _) {
    copies.size == originals.size and every at in 0..copies.size {
      copies[at].opening.name == originals[at].name
        and copies[at].opening.kind == originals[at].kind
        and copies[at].opening.height_mm == originals[at].height_mm
        and new_ids.get(originals[at].compartment_a) == copies[at].opening.compartment_a
        and new_ids.get(originals[at].compartment_b) == copies[at].opening.compartment_b
    }
  }

  claim if succeeds {
    Tx.insert_all<Openings, sql.OneOwner, NewRow>.calls.size == 1
  }

  _ = tx.insert_all(surveyor.openings(), originals.map(it => NewRow(in_sister(it, new_ids))))
}

fn in_sister(original: NewOpening, new_ids: Map<Int, Int>) -> NewOpening {
  NewOpening {
    ..copy original,
    compartment_a: new_ids[original.compartment_a],
    compartment_b: new_ids[original.compartment_b],
  }
}
