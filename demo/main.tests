import system { FakeLog, FakeStdout }

test "the guests' orders get a bucket of their own, oldest first" {
  set_time_limit(120s)
  var stdout = FakeStdout.new()
  _ = with Console = edit stdout, Log = FakeLog.new() { main() }
  expect stdout.out.utf8_lossy().lines() == [
    "300,000 records in 7 buckets, with a limit of 131,072",
    "  one key:     149,931 records in 1 bucket",
    "  sorted:      150,069 records in 6 buckets",
    "  the largest: 32,249 records, 1.29 times their mean",
    "  split again: 0 buckets",
    "Customer 0's first orders are [3, 4, 9, 10, 11]",
  ]
}
