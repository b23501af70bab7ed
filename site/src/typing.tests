// Random keys in the fields of Unwrap & print, at random speeds.
import json
import random
import test_tabs { BrowserTab, wait }

import ./driving { open_still }
import ./rules/plan { Plan }

with test_tabs

// Some of these necks are too wide for some of the sizes, so one often waits for the other.
table Box   | label: Str        | numbers: Str {
  diameter  | "Diameter in mm"  | "40 60 150"
  way_round | "Way round in mm" | "100 254"
  overlap   | "Overlap in mm"   | "1 2.5"
  neck      | "Neck in mm"      | "7 12 16 25"
}

fn kept_plan(tab: BrowserTab) -> Plan {
  text = tab.stored(:local, "plan") else return Plan {}
  json.try_decode<Plan>(text) else panic("the page keeps a plan that can be read")
}

// What a field reads when it shows this plan.
fn reading(plan: Plan, box: Box) -> Text {
  match (box, plan.size) {
    (:diameter, :across(diameter)) => "{diameter}"
    (:way_round, :around(way_round)) => "{way_round}"
    (:overlap, _) => "{plan.overlap()}"
    (:neck, _) => "{plan.neck}"
    else => ""
  }
}

fn random_keys(box: Box, edit dice: random.Rng) -> List<Text> {
  numbers = box.numbers.split(' ').list()
  match dice.below(5) {
    0 => ["end", "backspace"]
    1 => ["end", "{dice.below(10)}"]
    2 => ["end", "e"]
    else => {
      var keys: List<Text> = ["ctrl+a"]
      for key in numbers[dice.below(numbers.size)].chars { keys.push("{key}") }
      keys
    }
  }
}

test "no key takes back what another field has set" {
  set_time_limit(4m)
  var dice = random.new(each(1, 2, 3))
  tab = open_still()
  for name in ["Clear", "Unwrap & print"] { tab.click(name) }
  var last_box = Box.neck, on_arrival = Plan {}
  for _ in 0..40 {
    box = Box.all[dice.below(4)]
    if box != last_box { on_arrival = kept_plan(tab) }
    last_box = box
    tab.focus(box.label)
    wait(if dice.below(6) == 0 { 3s } else { 500ms })
    for key in random_keys(box, edit dice) {
      before = kept_plan(tab)
      tab.press(key)
      after = kept_plan(tab)

      // Another field's part changes only to what that field holds, as when it has been waiting.
      for other in Box.all.filter(it => it != box) {
        // The size has two fields, so taking back the one's number brings back the other's.
        if box is :diameter | :way_round
            and other is :diameter | :way_round
            and after.size == on_arrival.size {
          continue
        }

        expect [reading(before, other), tab.value(other.label)].has(reading(after, other))
      }
    }
  }
}
