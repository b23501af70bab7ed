// What the next stroke will be drawn with.
import ../rules/design { Color, Width }
import ../rules/sketch { Form }

pub var form = Form.freehand
pub var color = Color.rose
pub var is_filled = false
pub var width: Width = 0.016
