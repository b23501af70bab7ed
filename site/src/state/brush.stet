// What the next stroke will be drawn with.
import ../rules/design { Color, Width }
import ../rules/sketch { Form }

pub type Tool = draw(Form) | erase | turn
pub type Nib = Int where 1 <= it <= 10

pub var tool = Tool.draw(:freehand)
pub var color = Color.rose
pub var nib: Nib = 5
pub var is_filled = false

// Each nib is about a third wider than the one before.
pub live width: Width = 0.016 * 1.35.powi(@nib - 5)

pub fn set_tool(chosen: Tool) { @tool = chosen }

pub fn set_color(chosen: Color) { @color = chosen }

pub fn set_nib(chosen: Nib) { @nib = chosen }

pub fn set_filled(is_on: Bool) { @is_filled = is_on }
