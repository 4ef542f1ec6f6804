// A surveyor records a vessel's compartments, and which of them hold essential machinery.
import error
import json { Json }
import sql { Row }
import unicode
import server/db { Page, Tx }
import server/http { Created }
import server/row
import server/row_ids { Id }
import server/verbs { Verbs }
import ./access { Bearer, Compartments, Party, Surveyor }
import ./inputs { NoBody, NoQuery, Only }
import ./limits { Name, Paging }

pub fn add_routes(edit router: http.Router<Bearer>) {
  router.query("GET /vessels/:vessel/compartments", list)
  router.with_errors(quote_taken_name, group => {
    group.change("POST /vessels/:vessel/compartments", add)
    group.change("PATCH /vessels/:vessel/compartments/:id", correct)
  })

  router.change("DELETE /vessels/:vessel/compartments/:id", remove)
}

data Recorded is Row { id: Id<Compartments>, name: Name, essential_machinery: Name? }
Recorded is Json { writes_null = true }

data Details is Json, Row { name: Name, essential_machinery: Name? }

fn list(party: Party, edit tx: Tx, _: Only<Paging>, paging: Paging, _: NoBody) -> Page<Recorded> {
  tx.page<Recorded>(party.compartments(), "id", paging.page())
}

fn add(surveyor: Surveyor, edit tx: Tx, _: NoQuery, new: Details) -> Created<Recorded> {
  // A compartment is only recorded if its name was checked against all the others.
  claim if succeeds { check_name_is_free(name: new.name, own_id: none) returned _ }

  check_name_is_free(edit tx, surveyor, new.name, none)
  count = row.required(tx.one<Int>("select count(*) from {surveyor.compartments()}"))
  limits.check_quota(count + 1, limits.max_compartments)
  Created(row.required(tx.execute_one<Recorded>("""
    insert into {surveyor.compartments()} (name, essential_machinery)
    values ({new.name}, {new.essential_machinery}) returning *
    """)))
}

fn correct(
  surveyor: Surveyor,
  edit tx: Tx,
  id: Int,
  _: NoQuery,
  patch: http.Patch<Details>,
) -> Recorded {
  // The name that's saved is exactly the one that was read, or was checked against the others.
  claim before Tx.save<Compartments, sql.OneOwner, Recorded>(_, _, was, now) {
    now.name == was.name or check_name_is_free(name: now.name, own_id: id) returned _
  }

  before = error.found(tx.find<Recorded>(surveyor.compartments(), id))
  details =
    patch.applied_to(Details { name: before.name, essential_machinery: before.essential_machinery })

  // A stored twin may keep its name.
  if details.name != before.name { check_name_is_free(edit tx, surveyor, details.name, id) }

  after = Recorded {
    id: before.id,
    name: details.name,
    essential_machinery: details.essential_machinery,
  }

  tx.save(surveyor.compartments(), before, after)
  after
}

fn remove(surveyor: Surveyor, edit tx: Tx, id: Int, _: NoQuery, _: NoBody) {
  opening = tx.one<Int>("""
    select id from {surveyor.party.openings()} where {id} in (compartment_a, compartment_b) limit 1
    """)
  if opening is not none {
    fail error.conflict("that compartment still has openings", code: "has_openings")
  }

  tx.must_change("delete from {surveyor.compartments()} where id = {id}")
}

// ## Copies

// A compartment of another vessel.
pub data Original is Json { id: Int, name: Name, essential_machinery: Name? }

// Returns each copy's id, by its original's. The surveyor's vessel has to be empty, since the names
// are only checked against each other.
pub fn add_copies(edit tx: Tx, surveyor: Surveyor, originals: [Original]) -> Map<Int, Int> {
  // The names that are saved are exactly those that were checked.
  claim before Tx.insert_all<Compartments, sql.OneOwner, Details>(_, _, copies, _) {
    check_no_twins(originals) returned _
      and copies.size == originals.size
      and every at in 0..copies.size { copies[at].name == originals[at].name }
  }

  check_no_twins(originals)
  _ = tx.insert_all(
    surveyor.compartments(),
    originals.map(it => Details { name: it.name, essential_machinery: it.essential_machinery }),
  )

  // They were inserted in order, so their ids rise in that order.
  ids = tx.all<Int>("select id from {surveyor.party.compartments()} order by id")
  Map.of_pairs(List.filled_by(ids.size, at => (originals[at].id, ids[at])))
}

// ## Names

// Two names are the same if their keys are. The library's key ignores case and how an accent was
// typed, but not invisible characters or the white space between words.
fn name_key(name: Str) -> Text {
  var visible = ""
  for char in name.chars {
    if not unicode.is_default_ignorable(char) { visible.push_char(char) }
  }

  unicode.name_key(unicode.words(visible).join(" "))
}

data Named is Row { id: Int, name: Text }

// One room that's recorded twice would hide the paths through it. A unique index can't keep this
// rule, since twins from before it are still stored. The vessel's lock keeps the name free until
// the commit.
fn check_name_is_free(edit tx: Tx, surveyor: Surveyor, name: Str, own_id: Int?) {
  key = name_key(name)
  named = tx.all<Named>("select id, name from {surveyor.party.compartments()} order by id")
  other = named.first_where(it => it.id != own_id and name_key(it.name) == key) else return
  fail error.with_sentence(
    error.conflict("another compartment has that name", code: "name_taken"),
    `compartment {id} is already named "{name}"`,
    [("id", "{other.id}"), ("name", other.name)],
  )
}

// Stored twins may stay where they are, but a copy of them would be new twins.
fn check_no_twins(originals: [Original]) {
  var earliest = Map<Text, Original>()
  for original in originals {
    other = earliest.get_or_insert(name_key(original.name), original)
    if other.id == original.id { continue }

    fail error.with_sentence(
      error.conflict("two compartments to copy have the same name", code: "name_taken"),
      `compartment {twin} can't be copied, since compartment {id} is already named "{name}"`,
      [("twin", "{original.id}"), ("id", "{other.id}"), ("name", other.name)],
    )
  }
}

data Refusal is Json { error: Text, code: Text }

// An error's own message is logged, so it can't quote a name. This sends its sentence instead.
pub fn quote_taken_name(_: http.Request, e: error.Error) -> http.Response {
  if e.client_code() != "name_taken" { fail e }

  // The name is filled in last, since it could look like a placeholder.
  (sentence, values) = e.sentence() else panic("each name_taken has a sentence")
  var message = sentence
  for (placeholder, value) in values { message = message.replace("\{{placeholder}}", value) }
  http.json(e.status, json.encode(Refusal { error: message, code: e.client_code() }))
}
