// Times a data team's nightly sorts three times over, and checks their output exactly.
//
//     nightly [JOB ...]
//
// Fingerprints of the reports go to standard output, and are the same on every run. Times go to
// standard error, and leave out making the input and checking the output.

import samplesort { default_limit }

import ./shapes { scrambled }
import ./trial { Trial }

const rounds = 3

type Job = long_tail | timestamps | hashes | wide_records | batches

fn Job.run(self) -> List<Trial> {
  match self {
    :long_tail => [trial.run<0>(100_000_000, :hot_and_tail, default_limit)]
    :timestamps => [trial.run<0>(100_000_000, :nulls_and_arrivals, default_limit)]
    :hashes => [trial.run<0>(100_000_000, :half_one_key, default_limit)]
    :wide_records => [trial.run<6>(20_000_000, :hot_and_tail, default_limit)]
    :batches => List.filled_by(500, batch => {
      count = 50_000 + Int(scrambled(batch) % 450_001)
      trial.run<0>(count, :hot_and_tail, default_limit, seed: batch * 500_000)
    })
  }
}

fn chosen_jobs() -> List<Job>? {
  var jobs = List<Job>()
  for name in Env.args() { jobs.push(try Job.from_name(name)) }
  if jobs.is_empty() { copy Job.all } else { jobs }
}

fn main() -> u8 {
  jobs = chosen_jobs() else {
    Log.line("usage: nightly [JOB ...]")
    return 2
  }

  var total = 0s
  for _ in 0..rounds {
    for job in jobs {
      trials = job.run()
      time = trials.sum(outcome => outcome.time)
      var fingerprint: u64 = 0
      for outcome in trials { fingerprint = fingerprint *% 31 +% outcome.fingerprint() }

      Console.print("{job.name}: {fingerprint.hex(16)}")
      Log.line("{job.name}: {time.ms()} ms")
      total += time
    }
  }

  Log.line("in all: {total.ms()} ms")
  0
}
