// Typing in the fields of Unwrap & print: what's refused, what waits, and what's taken back.
import json
import random
import test_tabs { BrowserTab, css, wait }

import ./driving {
  can_print, has_sheet, open_still, open_strips, refusals, reload_strips, sheet_at,
}
import ./rules/plan { Plan }

with test_tabs

test "a size that can't be printed is refused" {
  tab = open_strips()
  for typed in ["", "29", "151", "80.5"] {
    tab.type("Diameter in mm", typed)
    expect tab.is_disabled("Print 1 sheet")
      and tab.is_visible("Enter a whole number from 30 to 150.")
  }

  tab.type("Diameter in mm", "30")
  expect tab.is_enabled("Print 1 sheet")
}

test "a way round that can't be printed is refused, and leaves the sheet as it was" {
  set_time_limit(2m)
  tab = open_strips()
  for typed in ["94", "472", "254.5", ""] {
    tab.type("Way round in mm", typed)
    expect refusals(tab) == ["Enter a whole number from 95 to 471."] and not can_print(tab)
    expect has_sheet(tab, "Strips 1 to 12 of 12, for a ball 80 mm across")
  }

  for typed in ["95", "471"] {
    tab.type("Way round in mm", typed)
    expect refusals(tab).is_empty() and can_print(tab)
  }
}

test "an overlap that can't be printed is refused, and leaves the sheet as it was" {
  set_time_limit(2m)
  tab = open_strips()
  tab.type("Overlap in mm", "2.5")
  reload_strips(tab)
  for typed in ["3.5", "1.2", "-1", ""] {
    tab.type("Overlap in mm", typed)
    expect refusals(tab) == ["Enter 0 to 3, in steps of 0.5."] and not can_print(tab)
    expect has_sheet(tab, "Strips 9 to 12 of 12, for a ball 80 mm across (2.5 mm overlap)")
  }
}

fn too_wide(ball: Str, widest: Int) -> List<Text> {
  [
    "A neck can be a quarter of the diameter at most. For a ball {ball},"
      + " enter a whole number from 0 to {widest}.",
  ]
}

test "a neck of a quarter of the diameter is taken, and no more" {
  set_time_limit(2m)
  tab = open_strips()
  tab.type("Neck in mm", "20")
  reload_strips(tab)
  expect tab.value("Neck in mm") == "20" and can_print(tab)
  for typed in ["21", "-1", "7.5", ""] {
    tab.type("Neck in mm", typed)
    expect refusals(tab) == too_wide("80 mm across", 20) and not can_print(tab)
    expect has_sheet(tab, "Strips 1 to 12 of 12, for a ball 80 mm across (20 mm neck)")
  }
}

test "a size that's too small for the neck waits until the neck is changed" {
  set_time_limit(2m)
  tab = open_strips()
  tab.type("Neck in mm", "14")
  tab.type("Diameter in mm", "50")
  expect refusals(tab) == too_wide("50 mm across", 12) and not can_print(tab)
  expect tab.is_visible("157 mm around")
  expect has_sheet(tab, "Strips 1 to 12 of 12, for a ball 80 mm across (14 mm neck)")

  // The strips are 118.6 mm long, so they begin at y = 31.7. The first has its middle at x = 12.8.
  expect [31.2, 32.0].map(y => sheet_at(tab, 14.2, y).a > 0) == [false, true]
  tab.type("Neck in mm", "12")
  expect refusals(tab).is_empty() and can_print(tab)
  expect has_sheet(tab, "Strips 1 to 12 of 12, for a ball 50 mm across (12 mm neck)")
  expect [49.0, 50.0].map(x => sheet_at(tab, x, 88.0).a > 0) == [false, true]
}

test "an arrow that goes too far leaves the sheet at the last value that was taken" {
  set_time_limit(2m)
  tab = open_strips()
  tab.type("Neck in mm", "19")
  tab.focus("Diameter in mm")
  for _ in 0..5 { tab.press("down") }
  expect tab.value("Diameter in mm") == "75" and not can_print(tab)
  expect has_sheet(tab, "Strips 1 to 12 of 12, for a ball 76 mm across (19 mm neck)")
}

test "a number that was left to stand isn't taken back" {
  set_time_limit(2m)
  tab = open_strips()
  tab.type("Diameter in mm", "60")
  wait(3s)
  tab.press("0")
  expect not can_print(tab) and has_sheet(tab, "Strips 1 to 12 of 12, for a ball 60 mm across")
}

test "the fields follow another tab" {
  set_time_limit(2m)
  (tab, other) = (open_strips(), open_strips())
  tab.type("Diameter in mm", "60")
  other.type("Way round in mm", "200")
  other.click("20")
  expect tab.value("Way round in mm") == "200" and tab.value("Diameter in mm") == ""
  expect has_sheet(tab, "Strips 1 to 20 of 20, for a ball 200 mm around")
}

fn backspace_in(tab: BrowserTab, field: Str) {
  tab.press_in(field, "end")
  tab.press("backspace")
}

test "a slip in the neck doesn't take back the size" {
  set_time_limit(2m)
  tab = open_strips()
  tab.type("Diameter in mm", "60")
  wait(1s)
  backspace_in(tab, "Neck in mm")
  for key in ["1", "6"] { tab.press(key) }
  expect refusals(tab) == too_wide("60 mm across", 15) and not can_print(tab)
  expect has_sheet(tab, "Strips 1 to 12 of 12, for a ball 60 mm across")
  if each(true, false) {
    reload_strips(tab)
  } else {
    for name in ["Draw", "Unwrap & print"] { tab.click(name) }
  }

  expect tab.value("Diameter in mm") == "60" and tab.value("Neck in mm") == "0"
}

test "a neck that's right joins the size that was typed just before" {
  set_time_limit(2m)
  tab = open_strips()
  tab.type("Diameter in mm", "60")
  wait(1s)
  backspace_in(tab, "Neck in mm")
  for key in ["1", "5"] { tab.press(key) }
  expect has_sheet(tab, "Strips 1 to 12 of 12, for a ball 60 mm across (15 mm neck)")
}

test "a slip in the size doesn't take back the neck, and a refused neck takes back its own digits" {
  set_time_limit(2m)
  tab = open_strips()
  tab.type("Neck in mm", "21")
  expect has_sheet(tab, "Strips 1 to 12 of 12, for a ball 80 mm across")
  tab.type("Neck in mm", "12")
  wait(1s)
  backspace_in(tab, "Diameter in mm")
  expect tab.value("Diameter in mm") == "8" and not can_print(tab)
  expect has_sheet(tab, "Strips 1 to 12 of 12, for a ball 80 mm across (12 mm neck)")
}

test "a size that waited for the neck isn't taken back by it, once it's on the sheet" {
  set_time_limit(2m)
  tab = open_strips()
  tab.type("Neck in mm", "20")
  tab.type("Diameter in mm", "60")
  tab.type("Neck in mm", "12")
  tab.press("3")
  expect refusals(tab) == too_wide("60 mm across", 15) and not can_print(tab)
  expect has_sheet(tab, "Strips 1 to 12 of 12, for a ball 60 mm across (12 mm neck)")
}

test "a refused neck keeps its first digit if that let in a size, even for the browser's Print" {
  set_time_limit(2m)
  tab = open_strips()
  tab.type("Neck in mm", "20")
  tab.type("Diameter in mm", "60")
  expect not can_print(tab)
  tab.set_printing(true)
  expect tab.count(css(".printout")) == 1
  expect tab.name_of(css(".printout"))
    == "Strips 1 to 12 of 12, for a ball 80 mm across (20 mm neck)"
  tab.set_printing(false)

  tab.type("Neck in mm", "16")
  expect not can_print(tab)
  expect has_sheet(tab, "Strips 1 to 12 of 12, for a ball 60 mm across (1 mm neck)")
  for name in ["Draw", "Unwrap & print"] { tab.click(name) }
  expect tab.value("Diameter in mm") == "60" and tab.value("Neck in mm") == "1" and can_print(tab)
}

// Some of these necks are too wide for some of the sizes, so one often waits for the other.
table Box   | label: Str        | numbers: Str {
  diameter  | "Diameter in mm"  | "40 60 150"
  way_round | "Way round in mm" | "100 254"
  overlap   | "Overlap in mm"   | "1 2.5"
  neck      | "Neck in mm"      | "7 12 16 25"
}

fn kept_plan(tab: BrowserTab) -> Plan {
  text = tab.stored(:local, "plan") else return Plan {}
  json.try_decode<Plan>(text) else panic("the page keeps a plan that can be read")
}

// What a field reads when it shows this plan.
fn reading(plan: Plan, box: Box) -> Text {
  match (box, plan.size) {
    (:diameter, :across(diameter)) => "{diameter}"
    (:way_round, :around(way_round)) => "{way_round}"
    (:overlap, _) => "{plan.overlap()}"
    (:neck, _) => "{plan.neck}"
    else => ""
  }
}

fn random_keys(box: Box, edit dice: random.Rng) -> List<Text> {
  numbers = box.numbers.split(' ').list()
  match dice.below(5) {
    0 => ["end", "backspace"]
    1 => ["end", "{dice.below(10)}"]
    2 => ["end", "e"]
    else => {
      var keys: List<Text> = ["ctrl+a"]
      for key in numbers[dice.below(numbers.size)].chars { keys.push("{key}") }
      keys
    }
  }
}

// The keys are random, and so is their speed.
test "no key takes back what another field has set" {
  set_time_limit(4m)
  var dice = random.new(each(1, 2, 3))
  tab = open_still()
  for name in ["Clear", "Unwrap & print"] { tab.click(name) }
  var last_box = Box.neck, on_arrival = Plan {}
  for _ in 0..40 {
    box = Box.all[dice.below(4)]
    if box != last_box { on_arrival = kept_plan(tab) }
    last_box = box
    tab.focus(box.label)
    wait(if dice.below(6) == 0 { 3s } else { 500ms })
    for key in random_keys(box, edit dice) {
      before = kept_plan(tab)
      tab.press(key)
      after = kept_plan(tab)

      // Another field's part changes only to what that field holds, as when it has been waiting.
      for other in Box.all.filter(it => it != box) {
        // The size has two fields, so taking back the one's number brings back the other's.
        if box is :diameter | :way_round
            and other is :diameter | :way_round
            and after.size == on_arrival.size {
          continue
        }

        expect [reading(before, other), tab.value(other.label)].has(reading(after, other))
      }
    }
  }
}
