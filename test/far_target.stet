// Asking for the next flip with a far target works out millions of flips, in under 1 GB.
import multigrid { Line, Multigrid, Window }
import unix
import ./helpers/scripts { Wrong }

fn main() {
  (grid, window) =
    (Multigrid.symmetric(7), Window { left: 0.0, bottom: 0.0, right: 80.0, top: 80.0 })
  near = grid.slide(0, 0.3, window, count: 1)

  // A process starts with its parent's peak, which may be higher than the limit.
  limit = max(peak_memory(), 1_000_000_000)
  far = grid.slide(0, 1000.0, window, count: 1)
  if peak_memory() > limit {
    fail Wrong { what: "it took {peak_memory() / 1_000_000} MB" }
  }

  if far != near { fail Wrong { what: "the far target gives another answer" } }

  [flip] = far.flips else fail Wrong { what: "{far.flips.size} flips" }
  trio = [
    Line { family: 0, number: 13 },
    Line { family: 4, number: -11 },
    Line { family: 6, number: 10 },
  ]
  stop = far.grid.offsets()[0]
  if flip.lines != trio or flip.offset.round_to(4) != 0.2004 or stop.round_to(4) != 0.2007 {
    fail Wrong { what: "{flip.lines} flip at {flip.offset}, and it stops at {stop}" }
  }
}

fn peak_memory() -> Int {
  :ok(_, _, bytes) = Process.resource_usage() else fail Wrong { what: "memory can't be measured" }
  bytes
}
