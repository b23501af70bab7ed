// Tells the touches of a resting hand from fingers. Each touch goes by the browser's id for it, and
// times are in the milliseconds of the events' own stamps.
//
// A touch is a hand if it's down while the stylus is. A busy page may hear a touch well after what
// the stylus did next, so the stylus's times are kept until the touches have caught up with them.

pub type Phase = land | move | lift

// From a time when the stylus came down until it next lifted.
data Spell { from: F64, to: F64 }

// `touches` has those that are down. A touch stays in `resting` for a while after it lifts, since
// the browser has more to say of it then. `spells` has those that the touches have yet to pass.
//
// The last two fields are for the claims, and forget nothing.
pub type Contacts {
  pub readonly has_stylus: Bool,
  stylus_since: F64 = 0.0,
  spells: List<Spell> = [],
  pub readonly touches: Set<Int>,
  pub readonly resting: Set<Int>,
  all_spells: ProofOnly<List<Spell>> = proof_only([]),
  touch_times: ProofOnly<List<F64>> = proof_only([]),
}
  // No touch is a finger while a stylus is down.
  claim if @has_stylus {
    every id in @touches { @resting.has(id) }
  }
  // No spell is made up, and none is dropped until a touch has been heard from after its end.
  claim every spell in @spells { is_among(spell, @all_spells) }
  claim every spell in @all_spells {
    is_among(spell, @spells) or not is_ahead_of(spell, @touch_times)
  }
  // None that ended before the last touch was heard is left to count against a finger.
  claim if @has_finger() {
    @touch_times.last() is some(last) and every spell in @spells { last < spell.to }
  }

pub fn Contacts.new() -> Contacts {
  Contacts { has_stylus: false, touches: Set(), resting: Set() }
}

pub fn Contacts.set_stylus(edit self, is_down: Bool, time: F64) {
  claim @has_stylus == is_down and @touches == old @touches
  claim is_down or @resting == old @resting

  // A spell runs from the time that the stylus came down to the time that it lifted.
  claim identical(
    @stylus_since,
    if is_down and not old @has_stylus { time } else { old @stylus_since },
  )
  claim if old @has_stylus and not is_down {
    identical(@all_spells, old @all_spells + [Spell { from: old @stylus_since, to: time }])
  } else {
    identical(@all_spells, old @all_spells)
  }

  claim identical(@touch_times, old @touch_times)

  if is_down { @resting = copy @touches }
  if is_down and not @has_stylus { @stylus_since = time }
  if @has_stylus and not is_down {
    spell = Spell { from: @stylus_since, to: time }
    @spells.push(spell)
    @all_spells = proof_only(@all_spells + [spell])
  }

  @has_stylus = is_down
}

// Takes any event of a touch. Returns whether the fingers that were down turn out to be a hand.
pub fn Contacts.hear_touch(edit self, id: Int, phase: Phase, time: F64) -> Bool {
  spec before = old self
  claim @has_stylus == before.has_stylus and identical(@stylus_since, before.stylus_since)
  claim identical(@all_spells, before.all_spells)
  claim identical(@touch_times, before.touch_times + [time])

  // A touch that lands is a finger unless the stylus is down, or was at that time.
  claim if phase == :land and @resting.has(id) {
    @has_stylus or any spell in @all_spells { spell.from <= time < spell.to }
  }

  // If it was, the touch is a hand however late it's heard, so long as touches come in order.
  claim if phase == :land {
    @touches.has(id) and every spell in @all_spells {
      if spell.from <= time < spell.to and is_ahead_of(spell, before.touch_times) {
        @resting.has(id)
      }
    }
  }

  // Likewise, fingers become a hand just if the stylus has been down since the last touch event.
  claim if result {
    before.has_finger()
      and before.touch_times.last() is some(last)
      and any spell in @all_spells { spell.from <= time and last < spell.to }
  }

  claim every spell in @all_spells {
    if before.has_finger() and spell.from <= time and is_ahead_of(spell, before.touch_times) {
      result
    }
  }

  // Nothing else changes what a touch counts as, even as it lifts.
  claim every other in before.touches {
    (other == id and phase == :land)
      or (@touches.has(other) == (other != id or phase == :move)
        and @resting.has(other) == (result or before.resting.has(other)))
  }

  has_met = @catch_up(time)
  if phase == :land { @touch(id, time) }
  if phase == :lift { @lift(id) }
  has_met
}

// The touches that are down have been since the last such event, so they're a hand if the stylus
// has come meanwhile. Returns whether any was a finger.
fn Contacts.catch_up(edit self, time: F64) -> Bool {
  spec has_come = (old @spells).any(spell => spell.from <= time)
  claim @has_stylus == old @has_stylus and @touches == old @touches
  claim every id in @touches { @resting.has(id) == (has_come or (old @resting).has(id)) }

  has_met = @spells.any(spell => spell.from <= time) and @touches.any(id => not @resting.has(id))
  if has_met { @resting = copy @touches }
  @spells.retain(spell => spell.to > time)
  @touch_times = proof_only(@touch_times + [time])
  has_met
}

fn Contacts.touch(edit self, id: Int, time: F64) {
  proved require @touch_times.last() is some(last) and every spell in @spells { last < spell.to }
  claim @has_stylus == old @has_stylus and @touches.has(id)

  // With no stylus, now or when it landed, it's a finger, even beside a hand that's still resting.
  claim @resting.has(id) == (@has_stylus or any spell in @spells { spell.from <= time < spell.to })
  claim every other in old @touches {
    other == id or (@touches.has(other) and @resting.has(other) == (old @resting).has(other))
  }

  @resting.retain(other => other != id and @touches.has(other))
  @touches.add(id)
  if @has_stylus or @spells.any(spell => spell.from <= time < spell.to) { @resting.add(id) }
}

fn Contacts.lift(edit self, id: Int) {
  claim @has_stylus == old @has_stylus and @resting == old @resting
  claim every other in old @touches { @touches.has(other) == (other != id) }

  _ = @touches.swap_remove(id)
}

spec fn Contacts.has_finger(self) -> Bool {
  any id in @touches { not @resting.has(id) }
}

spec fn is_among(spell: Spell, spells: [Spell]) -> Bool {
  any other in spells { identical(other, spell) }
}

// If touches are heard in order, this is true of any spell that ends after the last of them.
spec fn is_ahead_of(spell: Spell, touch_times: [F64]) -> Bool {
  every time in touch_times { time < spell.to }
}
