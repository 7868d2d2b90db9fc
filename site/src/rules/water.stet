// The water in the tray, and how hard its surface pulls at each place.
import ./crew { Source, sources }
import ./film { Film, cell_count, cell_size, columns, rows }
import ./spot { Spot, ticks_per_mm }
import ./vector { Vector }

// Tensions are in micronewtons per meter, and these two are about those of real water.
pub const clean_tension = 72_000
pub const soapy_tension = 30_000

// A cell with this much soap is full, and more makes no difference to it.
pub const saturation = 10_000

// Each source's soap is kept apart, only so that the replay can show whose it is.
pub data Water { films: List<Film> } where films.size == sources.size

pub fn Water.even(soap: i32) -> Water {
  claim result.is_even()
  claim if soap >= saturation { result.is_dishwater() }

  Water { films: sources.map(source => Film.even(if source == :spill { soap } else { 0 })) }
}

pub fn Water.pour(edit self, source: Source, center: Vector, radius: F64, peak: F64) {
  claim if (old self).is_dishwater() { @is_dishwater() }

  @films[source.index()].pour(center, radius, peak)
}

pub fn Water.spread(edit self) {
  // No wake fades or grows as it spreads.
  claim every i, layer in @films { layer.total() == (old @films)[i].total() }
  claim if (old self).is_dishwater() { @is_dishwater() }

  for edit layer in @films { layer.spread() }
}

pub fn Water.soap_in(self, cell: Int) -> Int {
  require 0 <= cell < cell_count
  claim never panics

  @films.sum(layer => Int(layer.amounts[cell]))
}

pub fn Water.tension_in(self, cell: Int) -> Int {
  require 0 <= cell < cell_count

  // Every wake spoils the water for every boat: all soap counts alike, whoever left it.
  claim result == tension_of(@films.sum(layer => Int(layer.amounts[cell])))

  tension_of(@soap_in(cell))
}

// The surface is equally strong everywhere, though full cells may hold different amounts of soap.
pub spec fn Water.is_even(self) -> Bool {
  every cell in 0..cell_count { @tension_in(cell) == @tension_in(0) }
}

// The soap that was there before the race fills every cell, whatever the boats have added.
pub spec fn Water.is_dishwater(self) -> Bool {
  @films[Source.spill.index()].is_at_least(saturation)
    and (every layer in @films { layer.is_at_least(0) })
}

pub proof fn dishwater_is_even(surface: Water) {
  claim if surface.is_dishwater() { surface.is_even() }
}

// The first traces of soap weaken the surface most, as they do in a real tray.
pub fn tension_of(soap: Int) -> Int {
  claim soapy_tension <= result <= clean_tension

  room = saturation - soap.clamp(0, saturation)
  soapy_tension + (clean_tension - soapy_tension) * (room * room) / (saturation * saturation)
}

pub proof fn soap_only_weakens(less: Int, more: Int) {
  claim if less <= more { tension_of(more) <= tension_of(less) }
  claim if more > 0 { tension_of(more) < tension_of(0) }
}

// Blends the tensions of the four nearest cells.
pub fn Water.tension_at(self, place: Spot) -> Int {
  claim if @is_even() { result == @tension_in(0) }

  // It's between the tensions of the cells around it, so soap that's further off isn't felt.
  claim every low: Int {
    every high: Int {
      if @is_between_near(place, low, high) { low <= result <= high }
    }
  }

  (column, across) = locate(place.x, columns)
  (row, down) = locate(place.y, rows)
  (above, below) = (row * columns + column, (row + 1) * columns + column)

  // These four cells are among the ones that the claim speaks of.
  prove is_near(place.x, column, columns) and is_near(place.x, column + 1, columns)
  prove is_near(place.y, row, rows) and is_near(place.y, row + 1, rows)
  blend(
    blend(@tension_in(above), @tension_in(above + 1), across),
    blend(@tension_in(below), @tension_in(below + 1), across),
    down,
  )
}

spec fn Water.is_between_near(self, place: Spot, low: Int, high: Int) -> Bool {
  every row in 0..rows {
    every column in 0..columns {
      if is_near(place.y, row, rows) and is_near(place.x, column, columns) {
        low <= @tension_in(row * columns + column) <= high
      }
    }
  }
}

// Whether a position is within a cell's width of this cell's center, along one axis. A position
// that's beyond the outermost centers counts as being at them.
spec fn is_near(position: Int, cell: Int, count: Int) -> Bool {
  within = max(center_of(0), min(position, center_of(count - 1)))
  -cell_ticks <= within - center_of(cell) <= cell_ticks
}

spec fn center_of(cell: Int) -> Int { cell * cell_ticks + cell_ticks / 2 }

// How much of one source's soap is at this place.
pub fn Water.soap_from(self, source: Source, place: Spot) -> Int {
  column = (place.x / cell_ticks).clamp(0, columns - 1)
  row = (place.y / cell_ticks).clamp(0, rows - 1)
  @films[source.index()].amounts[row * columns + column]
}

const cell_ticks = cell_size * ticks_per_mm

// Returns the cell whose center comes before this position, and how many ticks before.
fn locate(position: Int, count: Int) -> (Int, Int) {
  from_first = (position - cell_ticks / 2).clamp(0, (count - 1) * cell_ticks - 1)
  (from_first / cell_ticks, from_first % cell_ticks)
}

fn blend(from: Int, to: Int, ticks: Int) -> Int {
  claim if 0 <= ticks <= cell_ticks { min(from, to) <= result <= max(from, to) }

  from + (to - from) * ticks / cell_ticks
}
