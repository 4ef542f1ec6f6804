// What a survey says about a vessel, as the calculations need it.
import json { Json }
import sql { Row }

pub const min_height = -1_000_000
pub const max_height = 1_000_000

// Millimeters above the vessel's baseline. The vessel is level, so one datum serves all of it.
pub type Height = Int where min_height <= it <= max_height

pub type Condition = uninspected | open | watertight
pub Condition is Json
pub Condition is Row

// Water passes either way between its two compartments, once it's as high as the lowest edge.
pub data Opening is Row {
  id: Int,
  name: Text,
  compartment_a: Int,
  compartment_b: Int,
  height_mm: Height,
  condition: Condition,
}

pub fn Opening.is_open(self) -> Bool {
  // Only a surveyor's word keeps water out, so an uninspected door counts as open.
  claim result == (@condition is not :watertight)

  match @condition {
    :uninspected | :open => true
    :watertight => false
  }
}

// Returns the compartment on the other side, or none if the opening isn't in this one's bulkheads.
pub fn Opening.other_side(self, compartment: Int) -> Int? {
  if compartment == @compartment_a { return @compartment_b }
  if compartment == @compartment_b { return @compartment_a }
  none
}
