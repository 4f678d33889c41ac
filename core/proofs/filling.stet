// Why a wave leaves the buckets of earlier waves as they were.

part of filling

// Output that's been written stays as it is, and where no page can move.
proof fn still_reserved<T: Plain>(
  store: Store<T>,
  was: Store<T>,
  records: [T],
  had: [T],
  start: Int,
  end: Int,
  changed_start: Int,
  changed_end: Int,
) {
  require store.follows(was),
    was.is_reserved(had, start, end),
    was.keeps_output(records, had, changed_start, changed_end)
  require end <= changed_start or changed_end <= start
  claim store.is_reserved(records, start, end) and identical(records[start..end], had[start..end])
}
