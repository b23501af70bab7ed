// The row of earlier balls. Each has a place that's saved by itself, so keeping a ball is a single
// write, and damage to one place leaves the rest.
import json { Json }

import ./design { Design }
import ./patterns { Pattern }

pub const place_count = 5

// A ball that was put there later has a higher serial.
pub data Entry { serial: Int, ball: Design }

Entry is Json { is_saved = true }

// A place is none if it's empty, or can't be read.
pub type Shelf = List<Entry?> where it.size == place_count

// Whether a ball has anything of its maker's on it.
pub fn is_drawn(ball: Design) -> Bool {
  not ball.strokes.is_empty() and Pattern.all.all(pattern => pattern.design() != ball)
}

pub fn holds(place: Entry?, ball: Design) -> Bool { place is some(entry) and entry.ball == ball }

// The entry that puts a ball in front of all the others.
pub fn front_entry(shelf: Shelf, ball: Design) -> Entry {
  claim identical(result.ball, ball)
  claim every place in shelf {
    if place is some(entry) { entry.serial < result.serial }
  }

  var serial = 0
  for place in shelf {
    if place is some(entry) { serial = max(serial, entry.serial + 1) }
  }

  Entry { serial, ball }
}

// Where a ball goes. `chosen` is the earlier ball that's replacing it, if one is.
pub fn place_for(shelf: Shelf, ball: Design, chosen: Design?) -> Int {
  claim 0 <= result < 5

  // A ball is never there twice.
  claim if any place in shelf { place is some(entry) and entry.ball == ball } {
    shelf[result] is some(entry) and entry.ball == ball
  }

  // Another ball is lost only from a full row, and then it's the oldest that wasn't chosen.
  claim if shelf[result] is some(lost) and lost.ball != ball {
    every place in shelf {
      place is some(other)
        and (other.ball == chosen or (lost.ball != chosen and lost.serial <= other.serial))
    }
  }

  if shelf.find_where(place => holds(place, ball)) is some(own) { return own }
  var oldest = 0
  for i, place in shelf {
    entry = place else return i
    rival = shelf[oldest] else panic("an empty place ends the search")
    if rival.ball == chosen or (entry.ball != chosen and entry.serial < rival.serial) { oldest = i }
  }

  oldest
}

// Each ball with its place, newest first.
pub fn row_of(shelf: Shelf) -> List<(Int, Entry)> {
  var row = List<(Int, Entry)>()
  for i, place in shelf {
    if place is some(entry) { row.push((i, entry)) }
  }

  row.sorted_by(((_, entry)) => -entry.serial)
}
