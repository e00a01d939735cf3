// The ways of checking that the scripts share.
import tasks

pub fn passes_in_time<E: Copy + Shown>(
  time: Duration,
  check: concurrent fn() -> Bool fails E,
) -> Bool {
  passes_within(tasks.Limits { cpu: :total(time) }, check)
}

pub fn passes_in_memory<E: Copy + Shown>(
  bytes: Int,
  check: concurrent fn() -> Bool fails E,
) -> Bool {
  passes_within(tasks.Limits { memory: bytes }, check)
}

// A check that fails, panics or goes over a limit doesn't pass.
fn passes_within<E: Copy + Shown>(
  limits: tasks.Limits,
  check: concurrent fn() -> Bool fails E,
) -> Bool {
  tasks.isolated(limits: limits, check) catch e {
    Log.line("stopped: {e}")
    false
  }
}

// Runs a check for each seed from 0. The script's argument, if it has one, replaces `count`.
pub fn all_seeds_pass<E>(count: Size, check: fn(Int) -> Bool fails E) -> Bool fails E {
  seeds = List.filled_by(Env.args().first()?.to_int() else count, seed => seed)
  failed = seeds.filter(seed => not check(seed))
  Console.print("seeds that failed: {failed}")
  failed.is_empty()
}

pub fn is_at_most(name: Str, cost: Int, most: Int) -> Bool {
  Console.print("{name}: costs {cost}, and may cost {most}")
  cost <= most
}
