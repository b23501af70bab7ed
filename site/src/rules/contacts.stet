// Tells the touches of a resting hand from fingers. Each touch goes by the browser's id for it.

// `touches` has those that are down. A touch stays in `resting` for a while after it lifts, since
// the browser has more to say of it then.
pub type Contacts {
  pub readonly has_stylus: Bool,
  pub readonly touches: Set<Int>,
  pub readonly resting: Set<Int>,
}
  // No touch is a finger while a stylus is down.
  claim if @has_stylus {
    every id in @touches { @resting.has(id) }
  }

pub fn Contacts.new() -> Contacts {
  Contacts { has_stylus: false, touches: Set(), resting: Set() }
}

pub fn Contacts.set_stylus(edit self, is_down: Bool) {
  claim @has_stylus == is_down and @touches == old @touches
  claim is_down or @resting == old @resting

  if is_down { @resting = copy @touches }
  @has_stylus = is_down
}

pub fn Contacts.touch(edit self, id: Int) {
  claim @has_stylus == old @has_stylus and @touches.has(id)

  // Without a stylus it's a finger, even beside a hand that's still resting.
  claim @resting.has(id) == @has_stylus
  claim every other in old @touches {
    other == id or (@touches.has(other) and @resting.has(other) == (old @resting).has(other))
  }

  @resting.retain(other => other != id and @touches.has(other))
  @touches.add(id)
  if @has_stylus { @resting.add(id) }
}

pub fn Contacts.lift(edit self, id: Int) {
  claim @has_stylus == old @has_stylus and @resting == old @resting
  claim every other in old @touches { @touches.has(other) == (other != id) }

  _ = @touches.swap_remove(id)
}
