// Tells the touches of a resting hand from fingers. Each touch goes by the browser's id for it.

// A time when the stylus was down, in the milliseconds of the events' own stamps.
data Spell { from: F64, to: F64 }

// `touches` has those that are down. A touch stays in `resting` for a while after it lifts, since
// the browser has more to say of it then.
//
// A busy page may hear a touch well after what the stylus did next. So `spells` keeps the stylus's
// finished ones until the touches have caught up.
pub type Contacts {
  pub readonly has_stylus: Bool,
  stylus_since: F64 = 0.0,
  spells: List<Spell> = [],
  pub readonly touches: Set<Int>,
  pub readonly resting: Set<Int>,
}
  // No touch is a finger while a stylus is down.
  claim if @has_stylus {
    every id in @touches { @resting.has(id) }
  }

pub fn Contacts.new() -> Contacts {
  Contacts { has_stylus: false, touches: Set(), resting: Set() }
}

pub fn Contacts.set_stylus(edit self, is_down: Bool, time: F64) {
  claim @has_stylus == is_down and @touches == old @touches
  claim is_down or @resting == old @resting

  if is_down { @resting = copy @touches }
  if is_down and not @has_stylus { @stylus_since = time }
  if @has_stylus and not is_down { @spells.push(Spell { from: @stylus_since, to: time }) }
  @has_stylus = is_down
}

// Call this first for each event of a touch. The touches that are down have been since the last
// such event, so they're a hand if the stylus has come meanwhile. Returns whether any was a finger.
pub fn Contacts.catch_up(edit self, time: F64) -> Bool {
  spec has_come = (old @spells).any(spell => spell.from <= time)
  claim @has_stylus == old @has_stylus and @touches == old @touches
  claim every id in @touches { @resting.has(id) == (has_come or (old @resting).has(id)) }

  has_met = @spells.any(spell => spell.from <= time) and @touches.any(id => not @resting.has(id))
  if has_met { @resting = copy @touches }
  @spells.retain(spell => spell.to > time)
  has_met
}

pub fn Contacts.touch(edit self, id: Int, time: F64) {
  claim @has_stylus == old @has_stylus and @touches.has(id)

  // With no stylus, now or when it landed, it's a finger, even beside a hand that's still resting.
  claim @resting.has(id) == (@has_stylus or any spell in @spells { spell.from <= time < spell.to })
  claim every other in old @touches {
    other == id or (@touches.has(other) and @resting.has(other) == (old @resting).has(other))
  }

  @resting.retain(other => other != id and @touches.has(other))
  @touches.add(id)
  if @has_stylus or @spells.any(spell => spell.from <= time < spell.to) { @resting.add(id) }
}

pub fn Contacts.lift(edit self, id: Int) {
  claim @has_stylus == old @has_stylus and @resting == old @resting
  claim every other in old @touches { @touches.has(other) == (other != id) }

  _ = @touches.swap_remove(id)
}
