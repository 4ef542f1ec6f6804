// What a survey says about a vessel, as the calculations need it.
import json { Json }
import sql { Row }

pub const min_height = -1_000_000
pub const max_height = 1_000_000

// Millimeters above the vessel's baseline. The vessel is level, so one datum serves all of it.
pub type Height = Int where min_height <= it <= max_height

pub data Compartment is Json, Row { id: Int, name: Text, essential_machinery: Text? }

pub fn Compartment.is_essential(self) -> Bool { @essential_machinery is not none }

pub type Condition = uninspected | open | watertight
pub Condition is Json
pub Condition is Row

// A door is anything that's made to be shut, such as a hatch or a valve. A hole is anything else.
pub type Kind = hole | door
pub Kind is Json
pub Kind is Row

pub fn Kind.first_condition(self) -> Condition {
  // Recording an opening never makes a vessel look safer.
  claim result is not :watertight

  match self {
    :hole => :open
    :door => :uninspected
  }
}

// What a surveyor finds at an inspection.
pub type Verdict = open | watertight
pub Verdict is Json

// Returns none if the inspection has to be refused.
pub fn after_inspection(kind: Kind, before: Condition, found: Verdict) -> Condition? {
  // A surveyor who finds a leak is always believed, even after a repair.
  claim if found is :open { result == :open }

  // An inspection can't stand in for a hole's repair.
  claim if found is :watertight {
    if kind is :hole and before is not :watertight { result is none } else { result == :watertight }
  }

  match found {
    :open => :open
    :watertight if kind is :door or before is :watertight => :watertight
    :watertight => none
  }
}

// Water passes either way between its two compartments, once it's as high as the lowest edge.
pub data Opening is Row {
  id: Int,
  name: Text,
  compartment_a: Int,
  compartment_b: Int,
  height_mm: Height,
  condition: Condition,
}

pub fn Opening.is_open(self) -> Bool {
  // Only a surveyor's word keeps water out, so an uninspected door counts as open.
  claim result == (@condition is not :watertight)

  match @condition {
    :uninspected | :open => true
    :watertight => false
  }
}

// With no water height, the water may rise as high as any opening.
pub fn Opening.lets_through(self, water_mm: Height?) -> Bool {
  @is_open() and @height_mm <= (water_mm else max_height)
}

// Returns the compartment on the other side, or none if the opening isn't in this one's bulkheads.
pub fn Opening.other_side(self, compartment: Int) -> Int? {
  if compartment == @compartment_a { return @compartment_b }
  if compartment == @compartment_b { return @compartment_a }
  none
}
