// A film of soap on the tray, kept as an amount in each cell of a grid.
import ./vector { Vector }

// These three are in millimeters.
pub const tray_width = 540
pub const tray_height = 360
pub const cell_size = 5

pub const columns = tray_width / cell_size
pub const rows = tray_height / cell_size
pub const cell_count = columns * rows

// Neighboring cells even out this fraction of their difference in each step.
const spread_divisor = 7

pub data Film { amounts: List<i32> } where amounts.size == cell_count

pub fn Film.even(amount: i32) -> Film { Film { amounts: List.filled(cell_count, amount) } }

pub fn cell_center(cell: Int) -> Vector {
  (Vector(F64(cell % columns), F64(cell / columns)) + 0.5) * F64(cell_size)
}

// Adds a smooth mound of soap, which is `peak` high in its middle. A sharp one would push a boat
// differently each time that it crossed a line of the grid.
pub fn Film.pour(edit self, center: Vector, radius: F64, peak: F64) {
  (low, high) = ((center - radius) / F64(cell_size), (center + radius) / F64(cell_size))
  for row in low.y.to_int_clamped(0, rows - 1)..=high.y.to_int_clamped(0, rows - 1) {
    for column in low.x.to_int_clamped(0, columns - 1)..=high.x.to_int_clamped(0, columns - 1) {
      cell = row * columns + column
      offset = (cell_center(cell) - center) / radius
      height = max(1.0 - offset.dot(offset), 0.0)
      @amounts[cell] += i32((peak * height * height).to_int_clamped())
    }
  }
}

// Lets the soap spread for one step.
pub fn Film.spread(edit self) {
  // Spreading never makes soap or loses any.
  claim @amounts.sum(amount => Int(amount)) == (old @amounts).sum(amount => Int(amount))

  for row in 0..rows { @spread_along(row * columns, 1, columns) }
  for column in 0..columns { @spread_along(column, columns, rows) }
}

fn Film.spread_along(edit self, first: Int, stride: Int, count: Int) {
  claim @amounts.sum(amount => Int(amount)) == (old @amounts).sum(amount => Int(amount))

  // Each flow goes by the amounts from before this pass, so the soap doesn't drift to one side.
  var behind = @amounts[first], cell = first
  for _ in 1..count {
    ahead = @amounts[cell + stride]
    if ahead != behind {
      flow = (behind - ahead) / spread_divisor
      @amounts[cell] -= flow
      @amounts[cell + stride] += flow
    }

    behind = ahead
    cell += stride
  }
}
