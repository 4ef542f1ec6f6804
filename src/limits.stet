// How much a caller may send, store and fetch at once.
import error
import server/owned

pub type Name = Text
  where 1 <= it.char_count() <= 200 and not it.is_blank(),
    "must be 1 to 200 characters, and not blank"

pub type Remarks = Text
  where it.char_count() <= 4_000 and not it.is_blank(),
    "must be 1 to 4000 characters, and not blank"

// Reads a list's `after` and `limit` from the query string.
pub type Paging = owned.Wanted<500>

pub const max_vessels = 1_000       // for each owner
pub const max_compartments = 1_000  // in each vessel
pub const max_openings = 10_000     // in each vessel

// `count` includes the row that's being added.
pub fn check_quota(count: Int, quota: Int) {
  if count > quota {
    fail error.conflict("there's no room for another", code: "over_quota")
  }
}
