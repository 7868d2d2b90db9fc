// A small copy of the water, which is all that's needed to draw it.
import ./crew { sources }
import ./film { cell_count }
import ./water { Water, saturation }

// A source's level is this wherever it would fill a cell by itself.
pub const full_level = 250

// There's a run of `cell_count` levels for each of the sources in turn.
pub data Snapshot { levels: List<u8> }

pub fn Snapshot.of(surface: Water) -> Snapshot {
  var levels = List.filled(sources.size * cell_count, u8(0))
  for source, layer in surface.films {
    for cell, amount in layer.amounts {
      if amount <= 0 { continue }
      levels[source * cell_count + cell] =
        u8(min(Int(amount), saturation) * full_level / saturation)
    }
  }

  Snapshot { levels }
}

pub fn Snapshot.level(self, source: Int, cell: Int) -> Int { @levels[source * cell_count + cell] }

expect Snapshot.of(Water.even(5_000)).level(each(0..3), 99) == 0
expect Snapshot.of(Water.even(5_000)).level(3, 99) == 125
expect Snapshot.of(Water.even(90_000)).level(3, 99) == 250
