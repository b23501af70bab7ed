// The real ball that's to be covered, and how. Lengths are in millimeters.
import json { Json }
import math { pi, tau }

import ./gores { StripCount }

pub type Diameter = Int where 30 <= it <= 150
pub type WayRound = Int where 95 <= it <= 471

// The size is kept as it was given, since the other measure of it isn't a whole number.
pub type BallSize = across(Diameter) | around(WayRound)

pub fn BallSize.circumference(self) -> F64 {
  match self {
    :across(diameter) => pi * F64(diameter)
    :around(way_round) => F64(way_round)
  }
}

pub fn BallSize.radius(self) -> F64 { @circumference() / tau }

pub fn BallSize.label(self) -> Text {
  match self {
    :across(diameter) => "{diameter} mm across"
    :around(way_round) => "{way_round} mm around"
  }
}

// In halves of a millimeter.
pub type Overlap = Int where 0 <= it <= 6

pub data Plan { size: BallSize = :across(80), strip_count: StripCount = 12, overlap_halves: Overlap = 0 }

pub fn Plan.overlap(self) -> F64 { F64(@overlap_halves) / 2.0 }

// Strips with flaps are printed apart, and the others stay joined.
pub fn Plan.has_flaps(self) -> Bool { @overlap_halves > 0 }

pub Plan is Json {
  is_saved = true
  version = 2
  fn upgrade(take old: PlanV1) -> Plan {
    Plan { size: :across(old.diameter), strip_count: old.strip_count }
  }
}

data PlanV1 { diameter: Diameter = 80, strip_count: StripCount = 12 }
pub PlanV1 is Json
