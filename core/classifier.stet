// Finds the bucket for each key, without a branch that depends on the key.
//
// A binary search of thousands of splitters takes a dozen steps. So a grid first gives a window of
// splitters that are near the key, which is usually narrow enough to compare all at once. The
// grid's cells may be evenly spaced, or widen as a long tail thins out. Several grids are tried,
// and the one that spreads the splitters best is kept.
//
// The answer is right as long as a higher key never has a lower cell. If the splitters crowd into
// one cell anyway, the window is wider, and is searched by halves.

import cpu/simd512

import ./keys { Range, distance }

type Shift = Int where 0 <= it < 64

// The grids that are tried have this many more bits than it takes to count the splitters, and
// their cells double in width this many times from the first to the last.
const extra_cell_bits = [0, 2, 4]
const doublings = [0, 3, 6, 10, 15, 20, 30, 52]

// A narrower window would be no quicker.
const min_window = 4

// A float holds a number of this many bits exactly.
const float_bits = 52
const float_unit = F64(1 << float_bits)

// A float's bits rise evenly between two powers of two, and as a logarithm across them. So a cell
// is the top bits of a key's distance from `low` plus a bias, as a float. With a large bias the
// cells are even, and with a small one they widen. Keys outside the range use the nearest cell.
type Grid { low: Int, high: Int, key_shift: Shift, bias: F64, cell_shift: Shift where it > 0 }

pub type Classifier {
  grid: Grid,
  // For each cell from the grid's first, the number of splitters in the cells before it.
  first_buckets: List<u16>,
  // The splitters, followed by enough of the highest Int that a search can't run off the end.
  padded_splitters: List<Int>,
  // A power of two, which is more than the splitters in any one cell.
  window: Size,
  pub readonly bucket_count: Size,
}

pub fn Classifier.new(splitters: [Int]) -> Classifier {
  require splitters.is_sorted(), splitters.size <= u16.max_value()

  (grid, window) = best_grid(splitters)
  first_cell = grid.cell_of(grid.low)
  var first_buckets = List<u16>()
  for number, key in splitters {
    first_buckets.grow_to(grid.cell_of(key) - first_cell + 1, u16(number))
  }

  first_buckets.grow_to(grid.cell_of(grid.high) - first_cell + 1, u16(splitters.size))
  Classifier {
    grid,
    first_buckets,
    padded_splitters: splitters + List.filled(window, Int.max_value()),
    window,
    bucket_count: splitters.size + 1,
  }
}

// Gives each key's bucket, which is the number of splitters that are below it. It goes through
// them more than once, so pass few enough keys that they stay in the first-level cache.
pub simd fn Classifier.classify(self, keys: [Int], edit buckets: [Int]) {
  require buckets.size == keys.size

  simd512.enable()
  grid = @grid
  for i, key in keys { buckets[i] = grid.cell_of(key) }

  match @window {
    4 => @compare_all<4>(keys, edit buckets)
    8 => @compare_all<8>(keys, edit buckets)
    else => @search_by_halves(keys, edit buckets)
  }
}

// Replaces each key's cell with its bucket, in a form that compiles to one vector comparison.
inline fn Classifier.compare_all<width>(self, keys: [Int], edit cells: [Int]) {
  require cells.size == keys.size

  (first_buckets, splitters) = (@first_buckets[..], @padded_splitters[..])
  first_cell = @grid.cell_of(@grid.low)
  for i, key in keys {
    first = Int(first_buckets[cells[i] - first_cell])
    nearby = splitters[first..first + width]
    var below: u32 = 0
    for k in 0..width {
      below |= if nearby[k] < key { u32(1) << k } else { 0 }
    }

    cells[i] = first + below.count_ones()
  }
}

// Does the same for a wider window. Each step is taken for all the keys, so that they overlap.
inline fn Classifier.search_by_halves(self, keys: [Int], edit cells: [Int]) {
  require cells.size == keys.size

  (first_buckets, splitters) = (@first_buckets[..], @padded_splitters[..])
  first_cell = @grid.cell_of(@grid.low)
  for edit cell in cells { cell = first_buckets[cell - first_cell] }

  var step = @window / 2
  while step > 0 {
    for i, key in keys {
      further = cells[i] + step
      cells[i] = if key > splitters[further - 1] { further } else { cells[i] }
    }

    step >>= 1
  }
}

// Returns the grid that needs the narrowest window, and how wide that is.
fn best_grid(splitters: [Int]) -> (Grid, Int) {
  // With no splitters, every cell leads to the only bucket, so any range will do.
  whole = Range { low: splitters.first() else 0, high: splitters.last() else 0 }
  var best = Grid.new(whole, 0, 0), window = max(1 << splitters.size.bit_width(), min_window)
  for extra_bits in extra_cell_bits {
    cell_bits = splitters.size.bit_width() + extra_bits
    for range in [whole, without_outliers(splitters) else whole] {
      for count in doublings {
        if window == min_window { return (best, window) }
        grid = Grid.new(range, count, cell_bits)
        while window > min_window and grid.fits_window(window / 2, splitters) {
          (best, window) = (grid, window / 2)
        }
      }
    }
  }

  (best, window)
}

// A null key is often far from the rest, and so are the two splitters around it. This range stops
// a little way past the others.
fn without_outliers(splitters: [Int]) -> Range? {
  [lowest, _, low, _, _, _, inner_low, ..] = splitters else return none
  [.., inner_high, _, _, _, high, _, highest] = splitters else return none
  Range {
    low: Int(i128(low) - min(distance(low, inner_low), distance(lowest, low))),
    high: Int(i128(high) + min(distance(inner_high, high), distance(high, highest))),
  }
}

fn Grid.new(range: Range, doubling_count: Size, cell_bits: Size) -> Grid {
  key_shift = max(range.bit_width() - float_bits, 0)
  width = distance(range.low, range.high) >> key_shift
  bias = F64(max(width >> doubling_count, 1))
  cell_shift = max(((F64(width) + bias).bits() - bias.bits()).bit_width() - cell_bits, 1)
  Grid { low: range.low, high: range.high, key_shift, bias, cell_shift }
}

inline fn Grid.cell_of(self, key: Int) -> Int {
  offset = distance(@low, min(max(key, @low), @high)) >> @key_shift

  // This is F64(offset) + bias, in a form that every vector unit has.
  biased = F64.from_bits(float_unit.bits() | offset) - (float_unit - @bias)
  Int(biased.bits() >> @cell_shift)
}

// Whether every cell has fewer splitters than `window`.
fn Grid.fits_window(self, window: Size, splitters: [Int]) -> Bool {
  require window > 0

  reach = window - 1
  for at in reach..splitters.size {
    if @cell_of(splitters[at - reach]) == @cell_of(splitters[at]) { return false }
  }

  true
}
