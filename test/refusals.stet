// A panel is refused at once, however many of its sides meet.
import multigrid { BadPanel, Panel, Point }
import random
import ./helpers/figures { at, box, circle, ring }
import ./helpers/scripts { Wrong, time_used }

const time_limit = 1s

fn main() {
  (floor, hub) = (box(0.0, 0.0, 200.0, 200.0), at(10.0, 10.0))
  (rectangle, round) = (box(3.0, 3.0, 6.0, 5.0), circle(20, 2.0, hub))
  check("repeated rectangle", floor, List.filled(1000, rectangle), :holes_meet(0, 1))
  check("repeated circle", floor, List.filled(200, round), :holes_meet(0, 1))

  // The sides that meet may be one ring's or several's, and needn't be the first fault.
  retraced = List.filled(1000, rectangle).flat_map(lap => lap)
  check("retraced outline", retraced, [], :meets_itself(:outline))
  check("retraced hole", floor, [round, retraced], :meets_itself(:hole(1)))
  check("repeated outline", floor, List.filled(1000, floor), :hole_not_inside(0))

  diamond = ring([(50.0, 25.0), (75.0, 50.0), (50.0, 75.0), (25.0, 50.0)])
  check("repeated diamond", floor, List.filled(500, diamond), :holes_meet(0, 1))

  copies = List.filled(1000, rectangle)
  check("late fault", floor, copies + [retraced], :meets_itself(:hole(1000)))
  check("late stray", floor, copies + [box(-1.0, 1.0, 1.0, 2.0)], :hole_not_inside(1000))

  apart = List.filled_by(500, i => box(20.0, 0.25 * F64(i + 1), 21.0, 0.25 * F64(i + 1) + 0.1))
  check("late copies", floor, apart + copies, :holes_meet(500, 501))

  creeping = List.filled_by(1000, i => rectangle.map(point => point + at(1e-9 * F64(i), 0.0)))
  check("creeping hole", floor, creeping, :holes_meet(0, 1))

  rim = circle(2000, 5.0, hub)
  fan: List<List<Point>> = List.filled_by(1000, i => [hub, rim[2 * i], rim[2 * i + 1]])
  check("fan", floor, fan, :holes_meet(0, 1))

  var shuffled = circle(10_000, 5.0, hub), rng = random.new(1)
  rng.shuffle(edit shuffled)
  check("shuffled outline", shuffled, [], :meets_itself(:outline))
}

fn check(name: Str, outline: [Point], holes: [List<Point>], expected: BadPanel) {
  start = time_used()
  _ = Panel(outline, holes) catch reason {
    took = time_used() - start
    Console.print("{name}: {reason}, in {took}")
    if reason != expected { fail Wrong { what: "{name}: {reason}" } }
    if took > time_limit { fail Wrong { what: "{name}: it took {took}" } }
    return
  }

  fail Wrong { what: "{name}: it's accepted" }
}
