// The real ball that's to be covered, and how. Lengths are in millimeters.
import json { Json }
import math { pi, tau }

import ./gores { StripCount }

pub type Diameter = Int where 30 <= it <= 150
pub type WayRound = Int where 95 <= it <= 471

// The size is kept as it was given, since the other measure of it isn't a whole number.
pub type BallSize = across(Diameter) | around(WayRound)

pub fn BallSize.circumference(self) -> F64 {
  match self {
    :across(diameter) => pi * F64(diameter)
    :around(way_round) => F64(way_round)
  }
}

pub fn BallSize.radius(self) -> F64 { @circumference() / tau }

// A quarter of the diameter, rounded down. 355/113 is pi, to seven figures.
pub fn BallSize.widest_neck(self) -> Int {
  claim match self {
    :across(diameter) => 4 * result <= diameter < 4 * (result + 1)
    :around(way_round) =>
      4 * result * 3_141_593 <= 1_000_000 * way_round < 4 * (result + 1) * 3_141_592
  }

  match self {
    :across(diameter) => diameter / 4
    :around(way_round) => 113 * way_round / (355 * 4)
  }
}

pub fn BallSize.label(self) -> Text {
  match self {
    :across(diameter) => "{diameter} mm across"
    :around(way_round) => "{way_round} mm around"
  }
}

// In halves of a millimeter.
pub type Overlap = Int where 0 <= it <= 6

pub data Plan {
  size: BallSize = :across(80),
  strip_count: StripCount = 12,
  overlap_halves: Overlap = 0,
  has_caps: Bool = false,
  neck: Int = 0,
} where 0 <= neck <= size.widest_neck()

pub fn Plan.overlap(self) -> F64 { F64(@overlap_halves) / 2.0 }

// Strips with flaps are printed apart, and the others stay joined.
pub fn Plan.has_flaps(self) -> Bool { @overlap_halves > 0 }

// A cap reaches 20 degrees from its pole.
pub fn Plan.cap_radius(self) -> F64 { @size.circumference() / 18.0 }

// How far it is over the ball from the top pole to the neck, whose width is taken straight across.
pub fn Plan.hole_radius(self) -> F64 { @size.radius() * (F64(@neck) / 2.0 / @size.radius()).asin() }

pub Plan is Json {
  is_saved = true
  version = 2
  fn upgrade(take old: PlanV1) -> Plan {
    Plan { size: :across(old.diameter), strip_count: old.strip_count }
  }
}

data PlanV1 { diameter: Diameter = 80, strip_count: StripCount = 12 }
pub PlanV1 is Json

test "the widest neck is a quarter of the diameter, however the size is given" {
  for diameter in 30..=150 {
    expect BallSize.across(diameter).widest_neck() == diameter / 4
  }

  for way_round in 95..=471 {
    expect F64(BallSize.around(way_round).widest_neck()) == (F64(way_round) / pi / 4.0).floor()
  }
}
