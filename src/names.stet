// No request may give a compartment the same name as another in its vessel. A route that makes
// these checks needs `refusals.quote_taken_name`, for its reply to say which name is taken.
import error
import sql { Row }
import unicode
import server/db { Tx }
import ./access { Surveyor }
import ./survey { Compartment }

// Two names are the same if their keys are. The library's key ignores case and how an accent was
// typed, but not invisible characters or the white space between words.
fn name_key(name: Str) -> Text {
  var visible = ""
  for char in name.chars {
    if not unicode.is_default_ignorable(char) { visible.push_char(char) }
  }

  unicode.name_key(unicode.words(visible).join(" "))
}

data Named is Row { id: Int, name: Text }

// One room that's recorded twice would hide the paths through it. A unique index can't keep this
// rule, since twins from before it are still stored. The vessel's lock keeps the name free until
// the commit.
pub fn check_is_free(edit tx: Tx, surveyor: Surveyor, name: Str, own_id: Int?) {
  key = name_key(name)
  named = tx.all<Named>("select id, name from {surveyor.party.compartments()} order by id")
  other = named.first_where(it => it.id != own_id and name_key(it.name) == key) else return
  fail error.with_sentence(
    error.conflict("another compartment has that name", code: "name_taken"),
    `compartment {id} is already named "{name}"`,
    [("id", "{other.id}"), ("name", other.name)],
  )
}

// Stored twins may stay where they are, but a copy of them would be new twins.
pub fn check_no_twins(originals: [Compartment]) {
  var earliest = Map<Text, Compartment>()
  for original in originals {
    other = earliest.get_or_insert(name_key(original.name), original)
    if other.id == original.id { continue }

    fail error.with_sentence(
      error.conflict("two compartments to copy have the same name", code: "name_taken"),
      `compartment {twin} can't be copied, since compartment {id} is already named "{name}"`,
      [("twin", "{original.id}"), ("id", "{other.id}"), ("name", other.name)],
    )
  }
}
