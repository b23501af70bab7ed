// Long sessions of random steps in two tabs, against a plain model of Earlier balls.
import json
import random
import test_tabs { BrowserTab }

import ./driving {
  captions, drag, earlier_picture, earlier_row, open_file, open_still, stored_ball,
}
import ./rules/design { Design }
import ./rules/patterns { Pattern }

with test_tabs

// The ways to take the ball away.
type Way = pattern(Pattern) | clear | open(Design) | earlier(position: Int)

// Nothing is stored until the first change.
fn current_ball(tab: BrowserTab) -> Design {
  if tab.stored(:local, "design") is none { Pattern.starlight.design() } else { stored_ball(tab) }
}

fn is_drawn(ball: Design) -> Bool {
  ball.strokes.size > 0 and not Pattern.all.map(it => it.design()).has(ball)
}

// Returns the ball that was asked for.
fn replace_by(tab: BrowserTab, way: Way, ball: Design, row: [Design]) -> Design {
  match way {
    :pattern(pattern) => {
      tab.click(pattern.label)
      pattern.design()
    }
    :clear => {
      tab.click("Clear")
      Design { ..ball, strokes: [] }
    }
    :open(file) => {
      open_file(tab, json.encode(file))
      file
    }
    :earlier(position) => {
      tab.click(earlier_picture(position))
      row[position]
    }
  }
}

fn row_after(row: [Design], ball: Design, way: Way) -> List<Design> {
  var after: List<Design> = [ball] + row.filter(it => it != ball)
  if after.size == 6 {
    _ = after.remove(if way == :earlier(4) { 4 } else { 5 })
  }

  after
}

test "whatever replaces a drawn ball, it's in Earlier balls or its maker was asked" {
  set_time_limit(4m)
  var dice = random.new(each(1, 2, 3))
  tabs = [open_still(), open_still()]
  var row = List<Design>(), files: List<Design> = [current_ball(tabs[0])]
  for _ in 0..60 {
    tab = tabs[dice.below(2)]
    match dice.below(8) {
      0 => tab.reload()
      1 => tab.press("ctrl+z")
      2 => tab.press("ctrl+shift+z")
      3 => {}
      else => drag(tab, [(dice.float() - 0.5, dice.float() - 0.5)])
    }

    ball = current_ball(tab)
    way: Way = match dice.below(6) {
      0 => :pattern(Pattern.all[dice.below(4)])
      1 => :open(files[dice.below(files.size)])
      2 | 3 if not ball.strokes.is_empty() => :clear
      4 if not row.is_empty() => :earlier(dice.below(row.size))
      5 if not row.is_empty() => :earlier(row.size - 1)
      else => continue
    }

    files.push(ball)
    is_full = is_drawn(ball) and not row.has(ball) and dice.below(5) == 0
    tab.set_storage_full(is_full)
    next = replace_by(tab, way, ball, row)
    tab.set_storage_full(false)
    if next != ball and is_full {
      tab.click("Cancel")
    } else if next != ball and is_drawn(ball) {
      row = row_after(row, ball, way)
    }

    expect current_ball(tab) == if is_full { ball } else { next }
    for it in tabs {
      expect it.texts(earlier_row) == captions(row.map(kept => kept.strokes.size))
    }
  }
}
