// Cuts the writing of the output into waves, and puts them in order.

import ./order { are_bounds }
import ./routes { Routes }
import ./schedule { Span }

// A wave writes either some whole buckets, or some of the dominant key's pages. It writes those
// from `first` up to `end`, to `size` places from `start`.
pub data Wave { first: Size, end: Size, start: Size, size: Size }

pub spec fn Wave.fits(self, bounds: [Int]) -> Bool {
  @first <= @end < bounds.size and @start == bounds[@first] and @start + @size == bounds[@end]
}

// Whether one of the waves writes a bucket or a page.
pub spec fn covers(waves: [Wave], number: Int) -> Bool {
  any wave in waves { wave.first <= number < wave.end }
}

pub fn Wave.new(first: Size, end: Size, bounds: [Int]) -> Wave {
  require first <= end < bounds.size
  claim result.fits(bounds) and result.first == first and result.end == end

  Wave { first, end, start: bounds[first], size: bounds[end] - bounds[first] }
}

// The slots that the wave writes to.
pub fn Wave.span(self, page_size: Size, slot_count: Size) -> Span {
  require page_size > 0

  Span { first: @start / page_size, end: min((@start + @size).ceil_div(page_size), slot_count) }
}

// Returns a wave for each group of buckets that has records, other than the dominant key's.
internal fn of_groups(routes: Routes, bounds: [Int]) -> List<Wave> {
  require bounds.size == routes.groups.size + 1
  proved require are_bounds(bounds)
  claim every wave in result { wave.fits(bounds) }
  claim every bucket in 0..routes.groups.size {
    bounds[bucket] == bounds[bucket + 1] or routes.is_dominant(bucket) or covers(result, bucket)
  }

  var waves = List<Wave>(), first = 0
  for last, group in routes.groups {
    invariant 0 <= first <= last and (last < routes.groups.size or first == last)
    invariant every bucket in 0..first {
      bounds[bucket] == bounds[bucket + 1] or routes.is_dominant(bucket) or covers(waves, bucket)
    }

    if routes.groups.get(last + 1) == group { continue }
    wave = Wave.new(first, last + 1, bounds)
    if wave.size > 0 and not (first == last and last == routes.dominant?.bucket) {
      waves.push(wave)
    }

    first = last + 1
  }

  waves
}

// Returns waves of `step` pages each.
pub fn of_pages(bounds: [Int], step: Size) -> List<Wave> {
  require step > 0, bounds.size > 0
  claim every wave in result { wave.fits(bounds) }
  claim every page in 0..bounds.size - 1 { covers(result, page) }

  var waves = List<Wave>(), first = 0
  while first < bounds.size - 1 {
    end = min(first + step, bounds.size - 1)
    waves.push(Wave.new(first, end, bounds))
    first = end
  }

  waves
}

// Orders the waves so that they spread out from `center`.
pub fn sort_outward(edit waves: List<Wave>, center: Size) {
  claim (every wave in waves { (old waves).has(wave) })
    and every wave in old waves { waves.has(wave) }

  waves.sort_by_int(wave => (Int(wave.start) - center).abs())
}
