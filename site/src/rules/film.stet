// A film of soap on the tray, kept as an amount in each cell of a grid.
import ./vector { Vector }

// These three are in millimeters.
pub const tray_width = 540
pub const tray_height = 360
pub const cell_size = 5

pub const columns = tray_width / cell_size
pub const rows = tray_height / cell_size
pub const cell_count = columns * rows

// Neighboring cells even out this fraction of their difference in each step.
const spread_divisor = 7

// A film stays even until something is poured on it, and until then there's no need to spread it.
pub data Film { amounts: List<i32>, is_disturbed: Bool = false } where amounts.size == cell_count

pub fn Film.even(amount: i32) -> Film { Film { amounts: List.filled(cell_count, amount) } }

pub spec fn Film.total(self) -> Int { @amounts.sum(amount => Int(amount)) }
pub spec fn Film.is_at_least(self, floor: Int) -> Bool { are_at_least(@amounts, floor) }

spec fn are_at_least(amounts: [i32], floor: Int) -> Bool {
  every amount in amounts { amount >= floor }
}

pub fn cell_center(cell: Int) -> Vector {
  (Vector(F64(cell % columns), F64(cell / columns)) + 0.5) * F64(cell_size)
}

// Adds a smooth mound of soap, which is `peak` high in its middle. A sharp one would push a boat
// differently each time that it crossed a line of the grid.
pub fn Film.pour(edit self, center: Vector, radius: F64, peak: F64) {
  // Pouring takes no soap from any cell.
  claim every cell in 0..cell_count { @amounts[cell] >= (old @amounts)[cell] }

  @is_disturbed = true
  (low, high) = ((center - radius) / F64(cell_size), (center + radius) / F64(cell_size))
  for row in low.y.to_int_clamped(0, rows - 1)..=high.y.to_int_clamped(0, rows - 1) {
    for column in low.x.to_int_clamped(0, columns - 1)..=high.x.to_int_clamped(0, columns - 1) {
      cell = row * columns + column
      offset = (cell_center(cell) - center) / radius
      height = max(1.0 - offset.dot(offset), 0.0)
      @amounts[cell] += i32(max((peak * height * height).to_int_clamped(), 0))
    }
  }
}

// Lets the soap spread for one step.
pub fn Film.spread(edit self) {
  // Spreading never makes soap or loses any.
  claim @total() == (old self).total()

  // No cell ends up with less than the thinnest one had.
  claim every floor: Int {
    if (old self).is_at_least(floor) { @is_at_least(floor) }
  }

  if not @is_disturbed { return }
  for row in 0..rows { spread_along(edit @amounts, row * columns, 1, columns) }
  for column in 0..columns { spread_along(edit @amounts, column, columns, rows) }
}

type Cell = Int where 0 <= it < cell_count

// A race spends most of its time here, so each cell is read once and written once.
fn spread_along(edit amounts: [i32], first: Cell, stride: Cell, count: Cell) {
  require stride > 0
  claim amounts.sum(amount => Int(amount)) == (old amounts).sum(amount => Int(amount))
  claim every floor: Int {
    if are_at_least(old amounts, floor) { are_at_least(amounts, floor) }
  }

  var cell = first, here = amounts[first], inflow = i32(0)
  for _ in 1..count {
    // The only soap that isn't in a cell is what's flowing into this one.
    invariant amounts.sum(amount => Int(amount)) + inflow
      == (old amounts).sum(amount => Int(amount))
    invariant here == amounts[cell]

    // The cell behind has taken no more than half of what this one can spare.
    invariant every floor: Int {
      if are_at_least(old amounts, floor) {
        are_at_least(amounts, floor) and 2 * inflow >= floor - here
      }
    }

    ahead = amounts[cell + stride]
    outflow = (here - ahead) / spread_divisor
    amounts[cell] = here + inflow - outflow
    cell += stride
    here = ahead
    inflow = outflow
  }

  amounts[cell] = here + inflow
}
