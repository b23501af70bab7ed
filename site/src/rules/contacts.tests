type Id = Int where 0 <= it <= 2
type Step = stylus(is_down: Bool) | land(Id) | lift(Id)

test "a touch is resting just if it has been down together with a stylus" (steps: List<Step>) {
  var contacts = Contacts(), has_stylus = false, down = Map<Int, Bool>()
  for step in steps {
    match step {
      :stylus(is_down) => {
        contacts.set_stylus(is_down)
        has_stylus = is_down
      }
      :land(id) => {
        contacts.touch(id)
        down[id] = false
      }
      :lift(id) => {
        contacts.lift(id)
        if down.swap_remove(id) is some(was_resting) {
          expect contacts.resting.has(id) == was_resting
        }
      }
    }

    for id in down.keys() {
      if has_stylus { down[id] = true }
      expect down.get(id) == contacts.resting.has(id)
    }
  }
}
