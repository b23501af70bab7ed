// Random sessions in two tabs that keep parting ways, since storage is often full, and a third tab
// sometimes saves unheard. Whatever is pressed, no drawn ball may vanish unasked.
import json
import random
import test_tabs { BrowserTab, css, wait }

import ./driving { ball_in, drag, earlier_picture, earlier_row, open_file, open_still, stored_ball }
import ./rules/design { Design, Stroke }
import ./rules/patterns { Pattern }
import ./rules/shelf { Entry }
import ./rules/sphere
import ./rules/symmetry { Symmetry }

with test_tabs

// Chromium drops downloads that come too fast.
fn shown_ball(tab: BrowserTab) -> Design {
  count = tab.downloads().size
  wait(1s)
  tab.click("Save")
  ball_in(tab.downloads()[count].text())
}

fn earlier_balls(tab: BrowserTab) -> List<Design> {
  [0, 1, 2, 3, 4].filter_map(place => {
    json.try_decode<Entry>(try tab.stored(:local, "earlier/{place}"))?.ball
  })
}

// A ball of one dot, which is different for each number.
fn numbered_ball(number: Int) -> Design {
  dot = Stroke {
    shape: :dot(sphere.top),
    color: :gold,
    width: 0.05 + F64(number) / 1e3,
    reach: 0.0,
  }

  Design { symmetry: Symmetry { solid: :tetrahedron }, paper: :pine, strokes: [dot] }
}

// Changes the ball that the tab shows.
fn edit_somehow(tab: BrowserTab, edit dice: random.Rng) {
  match dice.below(6) {
    0 => tab.press("ctrl+z")
    1 => tab.press("ctrl+shift+z")
    2 => tab.click(["Wine ball", "Jade ball"][dice.below(2)])
    3 => tab.click(["Tetrahedron", "Cube"][dice.below(2)])
    else => drag(tab, [(dice.float() - 0.5, dice.float() - 0.5)])
  }
}

fn replace_somehow(tab: BrowserTab, edit dice: random.Rng, step: Int) {
  row_size = tab.count(earlier_row)
  match dice.below(4) {
    0 => tab.click("Peppermint")
    1 if tab.is_enabled("Clear") => tab.click("Clear")
    2 if row_size > 0 => tab.click(earlier_picture(dice.below(row_size)))
    else => open_file(tab, json.encode(numbered_ball(step)))
  }
}

test "no tab loses a drawn ball, its own or another's, unless its maker was asked" {
  set_time_limit(4m)
  var dice = random.new(each(1, 2))
  tabs = [open_still(), open_still()]
  open_file(tabs[0], json.encode(numbered_ball(0)))

  // A tab's source is the last ball that it shared with storage, which it may have changed since.
  var shown = tabs.map(tab => shown_ball(tab)), sources = copy shown, given_up = List<Design>()
  for step in 1..=40 {
    which = dice.below(2)
    tab = tabs[which]
    if dice.below(8) == 0 {
      tab.store(:local, "design", json.encode(numbered_ball(50 + step)), is_heard: false)
    }

    (stored, row, is_edit) = (stored_ball(tab), earlier_balls(tab), dice.below(3) > 0)
    is_anothers = stored != sources[which]
    var at_risk = List<Design>()
    if is_anothers or (not is_edit and stored == shown[which]) { at_risk.push(stored) }
    for i in 0..2 {
      if shown[i] != sources[i] and not (is_edit and i == which) { at_risk.push(shown[i]) }
    }

    tab.set_storage_full(dice.below(5) < 2)
    if is_edit { edit_somehow(tab, edit dice) } else { replace_somehow(tab, edit dice, step) }
    while tab.count(css("dialog")) > 0 {
      expect is_anothers or not is_edit

      // A tab with nothing unsaved takes up the stored ball before it replaces it.
      is_about_stored = tab.has_text(css("dialog"), "Another tab") or shown[which] == sources[which]
      if dice.below(2) == 0 {
        tab.click("Cancel")
      } else {
        given_up.push(if is_about_stored { stored } else { shown[which] })
        tab.click("Replace")
      }
    }

    tab.set_storage_full(false)
    shown = tabs.map(it => shown_ball(it))
    safe = shown + [stored_ball(tab)] + earlier_balls(tab) + given_up
    for ball in at_risk {
      expect safe.has(ball) or ball.strokes.is_empty() or ball == Pattern.peppermint.design()
    }

    if is_edit and not is_anothers { expect earlier_balls(tab) == row }
    for i in 0..2 {
      if shown[i] == stored_ball(tab) { sources[i] = shown[i] }
    }
  }
}
