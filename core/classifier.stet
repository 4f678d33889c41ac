// Finds the bucket for each record, without a branch that depends on its key.
//
// A binary search of thousands of splitters takes a dozen steps. So a table first gives the few
// splitters that are near the key, and only those are searched. The table's cells would be of
// little use for skewed keys if they were all as wide. So keys are put in bands by their distance
// from the lowest splitter, one band for each power of two, and each band has cells in proportion
// to its splitters.
//
// The answer is right as long as a higher key never has a lower cell. If the splitters crowd into
// one cell anyway, the search just takes more steps.

import ./keys { distance }

pub type BucketId = u16

// A band has up to this many cells for each of its splitters, and at least a quarter as many.
const cells_per_splitter = 8

// This many searches run side by side, so that none waits for its own last step.
const lanes = 8

// How many records ahead of the search to fetch.
const read_ahead = 128

// One for each bit width that a distance can have, including 0.
const band_count = 65

// Its cells run from its lowest splitter to its highest. Keys outside those use the nearest cell.
type Band { low: Int, high: Int, shift: Int where 0 <= it < 64, first_cell: u32 }

type Grid { origin: Int, bands: [Band; band_count], cell_count: Size }

pub type Classifier {
  grid: Grid,
  // For each cell, the number of splitters in the cells before it.
  first_buckets: List<BucketId>,
  // The splitters, followed by enough of the highest Int that a search can't run off the end.
  padded_splitters: List<Int>,
  // A search's first step, which is a power of two, or 0 if there are no splitters.
  first_step: Size,
  pub readonly bucket_count: Size,
}

pub fn Classifier.new(splitters: [Int]) -> Classifier {
  require splitters.is_sorted(), splitters.size <= BucketId.max_value()

  grid = Grid.new(splitters)
  var cells = List<BucketId>.filled(grid.cell_count, 0)
  for key in splitters { cells[grid.cell_of(key)] += 1 }

  var total: BucketId = 0, fullest: BucketId = 0
  for edit cell in cells {
    fullest = max(fullest, cell)
    (cell, total) = (total, total + cell)
  }

  reach = 1 << Int(fullest).bit_width()
  Classifier {
    grid,
    first_buckets: cells,
    padded_splitters: splitters + List.filled(reach, Int.max_value()),
    first_step: reach / 2,
    bucket_count: splitters.size + 1,
  }
}

// Returns each record's bucket, which is the number of splitters that are below its key.
pub fn Classifier.classify<T: Plain>(self, records: [T], key: pure fn(T) -> Int) -> List<BucketId> {
  var buckets = List<BucketId>.filled(records.size, 0)
  whole = records.size - records.size % lanes
  for at in 0..whole by lanes {
    records.prefetch(at + read_ahead)
    records.prefetch(at + read_ahead + lanes / 2)
    @search<T, lanes>(records[at..at + lanes], edit buckets[at..at + lanes], key)
  }

  for at in whole..records.size {
    @search<T, 1>(records[at..at + 1], edit buckets[at..at + 1], key)
  }

  buckets
}

inline fn Classifier.search<T: Plain, n>(
  self,
  records: [T],
  edit buckets: [BucketId],
  key: pure fn(T) -> Int,
) {
  require records.size == n, buckets.size == n

  var found = [0; n]
  for lane in 0..n {
    found[lane] = @first_buckets[@grid.cell_of(key(records[lane]))]
  }

  var step = @first_step
  while step > 0 {
    for lane in 0..n {
      is_above = key(records[lane]) > @padded_splitters[found[lane] + step - 1]
      found[lane] += step & -Int(is_above)
    }

    step >>= 1
  }

  for lane in 0..n { buckets[lane] = BucketId(found[lane]) }
}

fn Grid.new(splitters: [Int]) -> Grid {
  // With no splitters, every cell leads to the only bucket, so any origin will do.
  origin = splitters.first() else 0
  var bands = [Band.new([], 0); band_count], cell_count = 0, start = 0
  for number, edit band in bands {
    end = splitters.partition_point(key => band_number(origin, key) <= number)
    band = Band.new(splitters[start..end], u32(cell_count))
    cell_count = band.cell_of(band.high) + 1
    start = end
  }

  Grid { origin, bands, cell_count }
}

inline fn Grid.cell_of(self, key: Int) -> Int { @bands[band_number(@origin, key)].cell_of(key) }

inline fn band_number(origin: Int, key: Int) -> Int {
  distance(origin, max(key, origin)).bit_width()
}

// A band without splitters has a single cell.
fn Band.new(splitters: [Int], first_cell: u32) -> Band {
  if splitters.is_empty() { return Band { low: 0, high: 0, shift: 0, first_cell } }

  (low, high) = (splitters[0], splitters[splitters.size - 1])
  cell_bits = (splitters.size * cells_per_splitter).bit_width() - 1
  Band { low, high, shift: max(distance(low, high).bit_width() - cell_bits, 0), first_cell }
}

inline fn Band.cell_of(self, key: Int) -> Int {
  Int(@first_cell) + Int(distance(@low, min(max(key, @low), @high)) >> @shift)
}
