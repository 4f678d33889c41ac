// Finds the bucket for each key, without a branch that depends on the key.
//
// A binary search of thousands of splitters takes a dozen steps. So a grid first gives a window of
// splitters that are near the key, which is usually narrow enough to compare all at once. The
// grid's cells may be evenly spaced, or widen as a long tail thins out. Several grids are tried,
// and the one that spreads the splitters best is kept.
//
// The answer is right as long as a higher key never has a lower cell. If the splitters crowd into
// one cell anyway, the window is wider, and is searched by halves.

import cpu/simd512

import ./keys { Range, distance }

type Shift = Int where 0 <= it < 64

// The grids that are tried have this many more bits than it takes to count the splitters, and
// their cells double in width this many times from the first to the last.
const extra_cell_bits = [0, 2, 4]
const doublings = [0, 3, 6, 10, 15, 20, 30, 52]

// A window of fewer than four splitters would be no quicker.
const min_window_bits = 2

// A float holds a number of this many bits exactly.
const float_bits = 52

// A float's bits rise evenly between two powers of two, and as a logarithm across them. So a cell
// is the top bits of a key's distance from `low` plus a bias, as a float. With a large bias the
// cells are even, and with a small one they widen. Keys outside the range use the nearest cell.
type Grid { low: Int, high: Int, key_shift: Shift, bias: Bias, cell_shift: Shift }
  where low <= high, distance(low, high) >> key_shift < 1 << float_bits

type Bias = u64 where 1 <= it <= 1 << float_bits

pub type Classifier {
  grid: Grid,
  // For each cell from the grid's first, the number of splitters in the cells before it.
  first_buckets: List<u16>,
  // The splitters, followed by enough of the highest Int that a search can't run off the end.
  padded_splitters: List<Int>,
  // The window has 2 to this power of splitters, which is more than there are in any one cell.
  window_bits: WindowBits,
  splitter_count: Size,
}
  claim @splitter_count + (1 << @window_bits) == @padded_splitters.size
  claim is_ascending(@padded_splitters) and @padded_splitters[@splitter_count] == Int.max_value()
  claim @grid.fits(1 << @window_bits, @padded_splitters[..@splitter_count])
  claim @grid.is_indexed(@first_buckets, @padded_splitters[..@splitter_count])

type WindowBits = Int where min_window_bits <= it <= 16

pub spec fn Classifier.splitters(self) -> [Int] { @padded_splitters[..@splitter_count] }

// Whether `bucket` is the number of splitters that are below the key.
pub spec fn is_bucket(splitters: [Int], bucket: Int, key: Int) -> Bool {
  0 <= bucket <= splitters.size
    and (bucket == 0 or splitters[bucket - 1] < key)
    and (bucket == splitters.size or key <= splitters[bucket])
}

spec fn is_ascending(splitters: [Int]) -> Bool {
  every j in 0..splitters.size {
    every i in 0..j { splitters[i] <= splitters[j] }
  }
}

pub fn Classifier.new(splitters: [Int]) -> Classifier {
  require splitters.is_sorted(), splitters.size <= u16.max_value()
  claim result.splitters() == splitters
  claim never panics

  (grid, window_bits) = best_grid(splitters)
  padded_splitters = splitters + List.filled(1 << window_bits, Int.max_value())
  Classifier {
    grid,
    first_buckets: grid.index(splitters),
    padded_splitters,
    window_bits,
    splitter_count: splitters.size,
  }
}

// Gives each key's bucket, which is the number of splitters that are below it. It goes through
// them more than once, so pass few enough keys that they stay in the first-level cache.
pub simd fn Classifier.classify(self, keys: [Int], edit buckets: [Int]) {
  require buckets.size == keys.size
  claim every i in 0..keys.size { is_bucket(@splitters(), buckets[i], keys[i]) }
  claim never panics

  simd512.enable()
  grid = @grid
  for i, key in keys { buckets[i] = grid.cell_of(key) }

  match @window_bits {
    2 => @compare_all<4>(keys, edit buckets)
    3 => @compare_all<8>(keys, edit buckets)
    else => @search_by_halves(keys, edit buckets)
  }
}

// Whether the key's bucket is one of the `count` from `first`.
spec fn Classifier.is_near(self, first: Int, count: Int, key: Int) -> Bool {
  0 <= first <= @splitter_count
    and 0 < count
    and first + count <= @padded_splitters.size
    and (first == 0 or @padded_splitters[first - 1] < key)
    and key <= @padded_splitters[first + count - 1]
}

// Replaces each key's cell with its bucket, in a form that compiles to one vector comparison.
inline fn Classifier.compare_all<width>(self, keys: [Int], edit cells: [Int]) {
  require cells.size == keys.size
  proved require width == 1 << @window_bits,
    every i in 0..keys.size { cells[i] == @grid.cell(keys[i]) }
  claim every i in 0..keys.size { is_bucket(@splitters(), cells[i], keys[i]) }

  (first_buckets, splitters) = (@first_buckets[..], @padded_splitters[..])
  first_cell = @grid.cell_of(@grid.low)
  for i, key in keys {
    invariant every k in 0..keys.size {
      if k < i {
        is_bucket(@splitters(), cells[k], keys[k])
      } else {
        cells[k] == @grid.cell(keys[k])
      }
    }

    proof window_has_key(self, key)
    first = Int(first_buckets[cells[i] - first_cell])
    nearby = splitters[first..first + width]
    var below: u32 = 0
    spec var count = 0
    for k in 0..width {
      invariant 0 <= count <= k and below == (1 << count) - 1
      invariant (count == 0 or nearby[count - 1] < key) and (count == k or key <= nearby[count])

      below |= if nearby[k] < key { u32(1) << k } else { 0 }
      spec count += Int(nearby[k] < key)
    }

    prove below.count_ones() == count
    cells[i] = first + below.count_ones()
  }
}

// Does the same for a wider window. Each step is taken for all the keys, so that they overlap.
inline fn Classifier.search_by_halves(self, keys: [Int], edit cells: [Int]) {
  require cells.size == keys.size
  proved require every i in 0..keys.size { cells[i] == @grid.cell(keys[i]) }
  claim every i in 0..keys.size { is_bucket(@splitters(), cells[i], keys[i]) }

  (first_buckets, splitters) = (@first_buckets[..], @padded_splitters[..])
  first_cell = @grid.cell_of(@grid.low)
  for i in 0..cells.size {
    proof window_has_key(self, keys[i])
    cells[i] = first_buckets[cells[i] - first_cell]
  }

  for bits in reverse 0..@window_bits {
    invariant every k in 0..keys.size { @is_near(cells[k], 1 << bits, keys[k]) }

    step = 1 << bits
    for i, key in keys {
      // The keys before `i` have had their step, which halves the cells that they could be in.
      invariant every k in 0..keys.size {
        @is_near(cells[k], if k < i { step } else { 2 * step }, keys[k])
      }

      further = cells[i] + step
      cells[i] = if key > splitters[further - 1] { further } else { cells[i] }
    }
  }
}

// Returns the grid that needs the narrowest window, and how many bits that takes.
fn best_grid(splitters: [Int]) -> (Grid, WindowBits) {
  require splitters.size <= u16.max_value()
  proved require is_ascending(splitters)
  claim result.0.fits(1 << result.1, splitters)

  // With no splitters, every cell leads to the only bucket, so any range will do.
  whole = Range { low: splitters.first() else 0, high: splitters.last() else 0 }
  var best = Grid.new(whole, 0, 0)
  var bits: WindowBits = max(splitters.size.bit_width(), min_window_bits)
  for extra_bits in extra_cell_bits {
    cell_bits = splitters.size.bit_width() + extra_bits
    for range in [whole, without_outliers(splitters) else whole] {
      for count in doublings {
        if bits == min_window_bits { return (best, bits) }
        grid = Grid.new(range, count, cell_bits)
        while bits > min_window_bits and grid.fits_window(1 << (bits - 1), splitters) {
          (best, bits) = (grid, bits - 1)
        }
      }
    }
  }

  (best, bits)
}

// A null key is often far from the rest, and so are the two splitters around it. This range stops
// a little way past the others.
fn without_outliers(splitters: [Int]) -> Range? {
  proved require is_ascending(splitters)

  [lowest, _, low, _, _, _, inner_low, ..] = splitters else return none
  [.., inner_high, _, _, _, high, _, highest] = splitters else return none
  Range {
    low: Int(i128(low) - min(distance(low, inner_low), distance(lowest, low))),
    high: Int(i128(high) + min(distance(inner_high, high), distance(high, highest))),
  }
}

fn Grid.new(range: Range, doubling_count: Shift, cell_bits: Size) -> Grid {
  key_shift = max(range.bit_width() - float_bits, 0)
  width = distance(range.low, range.high) >> key_shift
  bias = max(width >> doubling_count, 1)
  cell_shift = max((as_float(width + bias) - as_float(bias)).bit_width() - cell_bits, 1)
  Grid { low: range.low, high: range.high, key_shift, bias, cell_shift }
}

// The number's bits as a float, less a constant. A proof couldn't follow a real float's.
inline fn as_float(number: u64) -> Int {
  require 0 < number < 1 << (float_bits + 1)

  zeros = number.leading_zeros()
  ((64 - zeros) << float_bits) + Int((number <<% zeros) >> (63 - float_bits))
}

inline fn Grid.cell_of(self, key: Int) -> Int {
  claim result == @cell(key)

  as_float(@offset_of(key) + @bias) >> @cell_shift
}

inline fn Grid.offset_of(self, key: Int) -> u64 {
  claim result < 1 << float_bits

  distance(@low, min(max(key, @low), @high)) >> @key_shift
}

spec fn Grid.cell(self, key: Int) -> Int {
  opaque
  as_float(@offset_of(key.clamp(@low, @high)) + @bias) >> @cell_shift
}

// Whether every cell has fewer splitters than `window`.
spec fn Grid.fits(self, window: Int, splitters: [Int]) -> Bool {
  window > 0 and every at in window - 1..splitters.size {
    @cell(splitters[at - (window - 1)]) != @cell(splitters[at])
  }
}

fn Grid.fits_window(self, window: Size, splitters: [Int]) -> Bool {
  require window > 0
  claim result == @fits(window, splitters)

  reach = window - 1
  for at in reach..splitters.size {
    if @cell_of(splitters[at - reach]) == @cell_of(splitters[at]) { return false }
  }

  true
}

// Whether `firsts` has the number of splitters before each cell.
spec fn Grid.is_indexed(self, firsts: [u16], splitters: [Int]) -> Bool {
  firsts.size > @cell(@high) - @cell(@low)
    and every cell in 0..firsts.size { @is_first(firsts[cell], @cell(@low) + cell, splitters) }
}

spec fn Grid.is_first(self, first: Int, cell: Int, splitters: [Int]) -> Bool {
  0 <= first <= splitters.size
    and (first == 0 or @cell(splitters[first - 1]) < cell)
    and (first == splitters.size or cell <= @cell(splitters[first]))
}

fn Grid.index(self, splitters: [Int]) -> List<u16> {
  require splitters.size <= u16.max_value()
  claim @is_indexed(result, splitters)

  first_cell = @cell_of(@low)
  var firsts = List<u16>()
  for number, key in splitters {
    invariant every cell in 0..firsts.size { @is_first(firsts[cell], first_cell + cell, splitters) }
    invariant number == 0 or @cell(splitters[number - 1]) < first_cell + firsts.size

    firsts.grow_to(@cell_of(key) - first_cell + 1, u16(number))
  }

  firsts.grow_to(@cell_of(@high) - first_cell + 1, u16(splitters.size))
  firsts
}

proof fn floats_rise(a: u64, b: u64) {
  require 0 < a <= b < 1 << (float_bits + 1)
  claim as_float(a) <= as_float(b) by bits
}

// A higher key never has a lower cell.
proof fn cells_rise(grid: Grid, a: Int, b: Int) {
  require Int.min_value() <= a <= b <= Int.max_value()
  claim grid.cell(grid.low) <= grid.cell(a) <= grid.cell(b) <= grid.cell(grid.high)

  (x, y) =
    (grid.offset_of(a.clamp(grid.low, grid.high)), grid.offset_of(b.clamp(grid.low, grid.high)))
  floats_rise(grid.offset_of(grid.low) + grid.bias, x + grid.bias)
  floats_rise(x + grid.bias, y + grid.bias)
  floats_rise(y + grid.bias, grid.offset_of(grid.high) + grid.bias)
}

proof fn window_has_key(classifier: Classifier, key: Int) {
  require Int.min_value() <= key <= Int.max_value()

  spec cell = classifier.grid.cell(key) - classifier.grid.cell(classifier.grid.low)
  claim 0 <= cell < classifier.first_buckets.size
    and classifier.is_near(classifier.first_buckets[cell], 1 << classifier.window_bits, key)

  (grid, splitters) = (classifier.grid, classifier.splitters())
  cells_rise(grid, key, key)
  first = Int(classifier.first_buckets[cell])
  last = first + (1 << classifier.window_bits) - 1
  if first > 0 and key <= splitters[first - 1] { cells_rise(grid, key, splitters[first - 1]) }
  if last < splitters.size and splitters[last] < key {
    cells_rise(grid, splitters[last], key)
    cells_rise(grid, splitters[first], splitters[last])
  }
}
