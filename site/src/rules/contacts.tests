type Id = Int where 0 <= it <= 2
type Step = stylus(is_down: Bool) | land(Id) | move(Id) | lift(Id)

fn hear(edit contacts: Contacts, step: Step, time: F64) {
  match step {
    :stylus(is_down) => contacts.set_stylus(is_down, time)
    :land(id) => _ = contacts.hear_touch(id, :land, time)
    :move(id) => _ = contacts.hear_touch(id, :move, time)
    :lift(id) => _ = contacts.hear_touch(id, :lift, time)
  }
}

test "a touch is resting just if it has been down together with a stylus" (steps: List<Step>) {
  var contacts = Contacts(), has_stylus = false, down = Map<Int, Bool>()
  for i, step in steps {
    hear(edit contacts, step, F64(i))
    match step {
      :stylus(is_down) => has_stylus = is_down
      :land(id) => down[id] = false
      :move(_) => {}
      :lift(id) => {
        if down.swap_remove(id) is some(was_resting) {
          expect contacts.resting.has(id) == was_resting
        }
      }
    }

    for id in down.keys() {
      if has_stylus { down[id] = true }
      expect down.get(id) == contacts.resting.has(id)
    }
  }
}

test "touches that are heard after all that the stylus did are told apart as they'd be on time" (
  drawn: List<Step>,
) {
  steps = drawn + [Step.stylus(false)]
  var on_time = Contacts(), late = Contacts()
  for i, step in steps {
    if step is :stylus(_) { hear(edit late, step, F64(i)) }
  }

  for i, step in steps {
    was_down = copy on_time.touches
    hear(edit on_time, step, F64(i))
    if step is :stylus(_) { continue }
    hear(edit late, step, F64(i))
    for id in was_down.keys() + on_time.touches.keys() {
      expect late.resting.has(id) == on_time.resting.has(id)
    }
  }
}
