// Says which pieces of the spare array hold each bucket's records.

import ./directory { Directory, Lane }
import ./order { flattened }
import ./pages { Piece, contents_of }

// One stripe's directory, and the address of its first page.
pub data Entry<T: Plain> { directory: Directory, start: Size, lanes: ProofOnly<List<Lane<T>>> }

// Whether the entry says where a bucket's records are in `spare`, in blocks of `size`.
pub spec fn Entry.finds(self, bucket: Int, size: Int, spare: [T]) -> Bool {
  0 <= bucket < @lanes.size
    and @start <= spare.size
    and @lanes[bucket].size == size
    and @directory.lists(bucket, @lanes[bucket])
    and @lanes[bucket].is_in(spare[@start..])
}

// A bucket's records, from each stripe in turn.
pub spec fn gathered<T: Plain>(entries: [Entry<T>], bucket: Int) -> [T] {
  if entries.size == 0 { return [] }
  last = entries[entries.size - 1]
  gathered(entries[..entries.size - 1], bucket)
    + if 0 <= bucket < last.lanes.size {
      order.flattened_records(last.lanes[bucket].pieces)
    } else {
      []
    }
}

internal fn count<T: Plain>(
  entries: [Entry<T>],
  bucket: Size,
  _size: ProofOnly<Int>,
  _spare: ProofOnly<List<T>>,
) -> Int {
  proved require every entry in entries { entry.finds(bucket, _size, _spare) }
  claim result == gathered(entries, bucket).size

  var total = 0
  for entry in entries { total += entry.directory.counts[bucket] }

  total
}

// Returns a bucket's pieces in order. `size` is the size of its blocks.
internal fn pieces_of<T: Plain>(
  entries: [Entry<T>],
  bucket: Size,
  size: Size,
  spare: ProofOnly<List<T>>,
) -> List<Piece> {
  require size > 0
  proved require every entry in entries { entry.finds(bucket, size, spare) }
  claim identical(flattened(contents_of(result, spare)), gathered(entries, bucket))
  claim every piece in result { piece.contents(spare).size == piece.size }

  var found = List<Piece>()
  found.reserve_exact(count(entries, bucket, proof_only(size), spare) / size + entries.size)
  for done, entry in entries {
    invariant identical(flattened(contents_of(found, spare)), gathered(entries[..done], bucket))

    entry.add_pieces(bucket, size, edit found, spare)
  }

  found
}

inline fn Entry.add_pieces(
  self,
  bucket: Size,
  size: Size,
  edit found: List<Piece>,
  spare: ProofOnly<List<T>>,
) {
  proved require @finds(bucket, size, spare),
    every piece in found { piece.contents(spare).size == piece.size }
  claim identical(
    flattened(contents_of(found, spare)),
    flattened(contents_of(old found, spare)) + flattened(@lanes[bucket].pieces),
  )
  claim every piece in found { piece.contents(spare).size == piece.size }

  spec lane = @lanes[bucket]
  var left = Int(@directory.counts[bucket])
  addresses = @directory.blocks[@directory.starts[bucket]..@directory.starts[bucket + 1]]
  for j, address in addresses {
    invariant left == flattened(lane.pieces).size - flattened(lane.pieces[..j]).size
    invariant identical(
      flattened(contents_of(found, spare)),
      flattened(contents_of(old found, spare)) + flattened(lane.pieces[..j]),
    )

    proof order.flattened_around(lane.pieces, j)
    piece = Piece { address: @start + address, size: min(left, size) }
    prove address == lane.rooms[j].start and piece.size == lane.pieces[j].size
    proof one_more_piece(found, piece, spare)
    found.push(piece)
    left -= piece.size
  }
}

proof fn one_more_piece<T: Exact>(pieces: [Piece], piece: Piece, spare: [T]) {
  claim identical(
    flattened(contents_of(pieces + [piece], spare)),
    flattened(contents_of(pieces, spare)) + piece.contents(spare),
  )
}
