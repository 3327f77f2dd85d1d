// Times work on a machine that's busy with other things too, so only the best of several rounds
// counts.

pub fn best_time<E>(rounds: Size, work: fn() fails E) -> Duration fails E {
  best_times(rounds, 1, _ => work())[0]
}

// Each round gives `work` the number of each job in turn, so that a busy spell slows them all.
pub fn best_times<E>(rounds: Size, job_count: Size, work: fn(Int) fails E) -> List<Duration>
    fails E {
  var best = List.filled(job_count, 1h)
  for _ in 0..rounds {
    for job in 0..job_count {
      start = Clock.monotonic()
      work(job)
      best[job] = min(best[job], Clock.monotonic() - start)
    }
  }

  best
}
