// Paints the strips as they come off the ball, by cutting slats from a flat picture of them.
import browser
import math { pi, tau }
import vectors { Vec2, vec2, vec3 }

import ../rules/design { Color }
import ../rules/gores { Strip, StripCount }
import ../rules/unfolding { Slat, slat_height, slats }
import ./canvas { Pen }
import ./sheet

// The picture has this many pixels to a radius of the ball.
const density = 320.0

// Each slat reaches a little over its neighbors, so that no crack shows between them.
const overlap = 0.008

// The picture has a column for each strip, then one for a strip's back, and one for its shadow.
pub type Stock { picture: HTMLCanvasElement, count: StripCount }

pub fn Stock.new(picture: HTMLCanvasElement, strips: [Strip], paper: Color) -> Stock {
  stock = Stock { picture, count: strips.size }
  width = stock.column_width()
  pen = canvas.cleared(picture, vec2(width * F64(stock.count + 2), pi), density) else return stock
  pen.transform(1, 0, 0, -1, width / 2.0, pi / 2.0)
  for strip in strips {
    sheet.strip(pen, strip, stock.count, paper.hex)
    pen.translate(width, 0)
  }

  for color in ["#efe9dd", "#080618"] {
    sheet.strip(pen, Strip {}, stock.count, color)
    pen.translate(width, 0)
  }

  stock
}

fn Stock.column_width(self) -> F64 { tau / F64(@count) + 0.04 }

pub fn Stock.paint(self, pen: Pen, size: Vec2<F64>, progress: F64) {
  placed = slats(@count, progress)
  var extent = vec2(1.0, 1.0)
  for slat in placed { extent = extent.max(slat.foot.xy().abs()) }
  scale = min(size.x / (extent.x + 0.5), size.y / (extent.y + 0.12)) / 2.0
  pen.image_smoothing_quality = :medium
  pen.transform(scale, 0, 0, -scale, size.x / 2.0, size.y / 2.0)
  for slat in placed { @paint_slat(pen, slat) }
}

fn Stock.paint_slat(self, pen: Pen, slat: Slat) {
  normal = slat.normal()
  light = normal.dot(vec3(-0.3, 0.35, 1.0)) * normal.z.sign()
  pen.save()
  pen.transform(slat.right.x, slat.right.y, -slat.up.x, -slat.up.y, slat.foot.x, slat.foot.y)
  @cut(pen, if normal.z > 0.0 { slat.strip } else { @count }, slat.latitude)
  if light < 0.99 {
    pen.global_alpha = min(0.6 * (1.0 - light), 0.7)
    @cut(pen, @count + 1, slat.latitude)
  }

  pen.restore()
}

fn Stock.cut(self, pen: Pen, column: Int, latitude: F64) {
  (width, height) = (@column_width(), slat_height + 2.0 * overlap)
  (left, top) = (F64(column) * width, pi / 2.0 - latitude - slat_height - overlap)
  pen.draw_image(
    @picture,
    left * density,
    top * density,
    width * density,
    height * density,
    -width / 2.0,
    -slat_height - overlap,
    width,
    height,
  )
}
