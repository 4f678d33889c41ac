// The spare array, through which records move to their buckets.
//
// It's held in pages. Threads each scatter a stripe of the input into pages, and for a large input
// nearly all of those lie in the stripe itself. core/draining.stet then writes the output.

import parallel

import ./catalog { Entry, gathered }
import ./order { are_bounds, flattened }
import ./pages { Piece, contents_of }
import ./routes { Routes }
import ./store { Store }
import ./stripes { Layout, Stripe }

pub data Spare<T: Plain> { index: Index<T>, store: Store<T> }

// What stays the same while the output is written.
pub data Index<T: Plain> {
  layout: Layout,
  routes: read Routes,
  entries: List<Entry<T>>,
  page_groups: List<Size?>,
  // Where each bucket starts in the output, and then where the last one ends.
  bounds: List<Int>,
  input: ProofOnly<List<T>>,
}

// Whether it says where each bucket's records are in `spare`, and where they go in the output.
pub spec fn Index.is_sound(self, spare: [T], key: fn(T) -> Int) -> Bool {
  @bounds.size == @routes.groups.size + 1
    and are_bounds(@bounds)
    and @bounds[0] == 0
    and @bounds[@bounds.size - 1] == @input.size
    and finds_all(@entries, spare, @routes, @layout)
    and every bucket in 0..@routes.groups.size {
      identical(gathered(@entries, bucket), @routes.dividers.members(@input, bucket, key))
        and @bounds[bucket + 1] - @bounds[bucket] == gathered(@entries, bucket).size
    }
}

spec fn finds_all<T: Plain>(
  entries: [Entry<T>],
  spare: [T],
  routes: Routes,
  layout: Layout,
) -> Bool {
  every bucket in 0..routes.groups.size {
    every entry in entries {
      entry.finds(bucket, stripes.block_size_of(bucket, routes, layout), spare)
    }
  }
}

// Whether every page that's needed can still be read or is known to be lost, and the index is true.
pub spec fn Index.describes(self, store: Store<T>, records: [T], key: fn(T) -> Int) -> Bool {
  store.is_sound(records) and @is_sound(store.spare, key) and @input.size == records.size
}

pub spec fn Spare.is_sound(self, records: [T], key: fn(T) -> Int) -> Bool {
  @index.describes(@store, records, key)
}

// Returns the pieces that hold a bucket's records, in order.
internal fn Index.pieces_of(self, bucket: Size, store: Store<T>) -> List<Piece> {
  proved require bucket < @routes.groups.size, finds_all(@entries, store.spare, @routes, @layout)
  claim identical(flattened(contents_of(result, store.spare)), gathered(@entries, bucket))
  claim every piece in result { piece.contents(store.spare).size == piece.size }

  catalog.pieces_of(@entries, bucket, @layout.block_size_for(bucket, @routes), store.spare)
}

pub fn scatter<T: Plain>(
  edit records: [T],
  routes: Routes,
  layout: Layout,
  key: pure fn(T) -> Int,
) -> Spare<T> {
  from routes
  claim result.is_sound(records, key)
  claim identical(result.index.input, old records)
    and identical(result.index.routes.dividers, routes.dividers)
  claim layout.is_in_place() or identical(records, old records)

  input: ProofOnly<List<T>> = proof_only(records)
  edges = stripe_edges(records.size, layout)
  scattered = scatter_stripes(edit records, edges, routes, layout, key)

  var store = Store<T>.new(layout.page_size, records)
  var entries = List<Entry<T>>()
  var page_groups = List<Size?>()
  spec all = scattered
  for number, stripe in take scattered {
    invariant store.is_sound(records)
      and store.page_size == layout.page_size
      and finds_all(entries, store.spare, routes, layout)
    invariant every bucket in 0..routes.groups.size {
      identical(
        gathered(entries, bucket),
        routes.dividers.members(input[..edges[number]], bucket, key),
      )
    }

    prove is_scattered(
      all[number],
      records,
      input,
      edges[number],
      edges[number + 1],
      routes,
      layout,
      key,
    )
    spec was = entries
    page_groups.extend(stripe.page_groups)
    add_stripe(
      edit store,
      edit entries,
      stripe,
      records,
      edges[number],
      edges[number + 1],
      routes,
      layout,
    )
    prove every bucket in 0..routes.groups.size {
      identical(
        gathered(entries, bucket),
        routes.dividers.members(input[..edges[number + 1]], bucket, key),
      )
    } by {
      routes.dividers.members_appended(
        input[..edges[number]],
        input[edges[number]..edges[number + 1]],
        bucket,
        key,
      )
      prove identical(
        input[..edges[number + 1]],
        input[..edges[number]] + input[edges[number]..edges[number + 1]],
      )
    }
  }

  prove identical(input[..edges[edges.size - 1]], input)
  bounds = bucket_bounds(entries, routes, layout, store.spare)
  proof routes.dividers.all_are_members(input, bounds, routes.groups.size, key)
  Spare { index: Index { layout, routes, entries, page_groups, bounds, input }, store }
}

// Returns where each stripe starts, and then where the last one ends.
fn stripe_edges(record_count: Size, layout: Layout) -> List<Int> {
  claim are_bounds(result) and result[0] == 0 and result[result.size - 1] == record_count
  claim every k in 0..result.size - 1 {
    result[k] / layout.page_size * layout.page_size == result[k]
  }

  var edges = List<Int>(), slot = 0
  while slot * layout.page_size < record_count {
    invariant slot >= 0
      and (if edges.size == 0 { slot == 0 } else { edges[0] == 0 and are_bounds(edges) })
    invariant every edge in edges {
      edge < record_count
        and edge <= slot * layout.page_size
        and edge / layout.page_size * layout.page_size == edge
    }

    decreases record_count - slot

    edges.push(slot * layout.page_size)
    slot += layout.stripe_size / layout.page_size
  }

  edges + [Int(record_count)]
}

// Whether a stripe has the records that were between `start` and `end` in `input`.
spec fn is_scattered<T: Plain>(
  stripe: Stripe<T>,
  records: [T],
  input: [T],
  start: Int,
  end: Int,
  routes: Routes,
  layout: Layout,
  key: fn(T) -> Int,
) -> Bool {
  0 <= start <= end <= records.size
    and input.size == records.size
    and stripe.is_sound(records[start..end], routes, layout)
    and stripes.has_members(stripe.lanes, input[start..end], routes, key)
}

fn scatter_stripes<T: Plain>(
  edit records: [T],
  edges: [Int],
  routes: Routes,
  layout: Layout,
  key: pure fn(T) -> Int,
) -> List<Stripe<T>> {
  proved require are_bounds(edges)
  claim result.size == edges.size - 1
  claim every k in 0..result.size {
    is_scattered(result[k], records, old records, edges[k], edges[k + 1], routes, layout, key)
  }

  claim layout.is_in_place() or identical(records, old records)

  parallel.map_parts(edit records, edges, (_, edit stripe) => {
    stripes.scatter(edit stripe, routes, layout, key)
  })
}

fn add_stripe<T: Plain>(
  edit store: Store<T>,
  edit entries: List<Entry<T>>,
  take stripe: Stripe<T>,
  records: [T],
  start: Size,
  end: Size,
  routes: Routes,
  layout: Layout,
) {
  proved require store.is_sound(records),
    store.page_size == layout.page_size,
    finds_all(entries, store.spare, routes, layout)
  proved require start <= end <= records.size
    and stripe.is_sound(records[start..end], routes, layout)
  proved require start / layout.page_size * layout.page_size == start
  claim store.is_sound(records)
    and store.page_size == layout.page_size
    and finds_all(entries, store.spare, routes, layout)
  claim every bucket in 0..routes.groups.size {
    identical(
      gathered(entries, bucket),
      gathered(old entries, bucket) + flattened(stripe.lanes[bucket].pieces),
    )
  }

  Stripe { slot_count, overflow, page_groups, directory, lanes } = take stripe
  entry = Entry { directory, start: store.size(), lanes }
  store.add(records, start / layout.page_size, slot_count, page_groups.size, overflow)

  entries.push(entry)
}

fn bucket_bounds<T: Plain>(
  entries: [Entry<T>],
  routes: Routes,
  layout: Layout,
  spare: ProofOnly<List<T>>,
) -> List<Int> {
  proved require finds_all(entries, spare, routes, layout)
  claim result.size == routes.groups.size + 1 and are_bounds(result) and result[0] == 0
  claim every bucket in 0..routes.groups.size {
    result[bucket + 1] - result[bucket] == gathered(entries, bucket).size
  }

  var bounds: List<Int> = [0]
  for bucket in 0..routes.groups.size {
    invariant bounds.size == bucket + 1 and are_bounds(bounds) and bounds[0] == 0

    spec size = stripes.block_size_of(bucket, routes, layout)
    bounds.push(bounds[bucket] + catalog.count(entries, bucket, proof_only(size), spare))
  }

  bounds
}
