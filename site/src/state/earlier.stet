// The balls that have been replaced, which are kept in the browser.
import json
import storage

import ../rules/design { Design }
import ../rules/shelf { Entry, Shelf, place_count }
import ./unreadable

const prefix = "earlier/"

var places: Shelf = List.filled(place_count, none)
live other_tabs = storage.watch(prefix, on.outside_change: @places = read_places())

pub live row = shelf.row_of(@places)

task load { @places = read_places() }

pub fn has(ball: Design) -> Bool { @places.any(place => shelf.holds(place, ball)) }

fn key_of(place: Int) -> Text { "{prefix}{place}" }

fn read_places() -> Shelf { List.filled_by(place_count, place => read_place(place)) }

fn read_place(place: Int) -> Entry? {
  text = try Storage.get(:local, key_of(place))
  entry = json.try_decode<Entry>(text)
  if entry is none { unreadable.report(:earlier, text) }
  entry
}

// Puts a ball at the front of the row, without pushing out `chosen`. Returns whether the row has
// it, which it may not if the browser has no room.
pub fn keep(ball: Design, chosen: Design?) -> Bool {
  claim if result {
    shelf.holds(ball: ball) returned true or any shelf.front_entry(_, kept) returned entry {
      identical(kept, ball)
        and any Storage.set(_, _, text) returned true { text == json.encode(entry) }
    }
  }

  stored = read_places()
  place = shelf.place_for(stored, ball, chosen)
  is_written = Storage.set(:local, key_of(place), json.encode(shelf.front_entry(stored, ball)))
  @places = read_places()
  is_written or shelf.holds(stored[place], ball)
}
