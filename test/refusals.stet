// A panel is refused at once, however many of its sides meet.
import math { tau }
import multigrid { BadPanel, Panel, Point }
import unix

data Wrong { panel: Text, what: Text }

const time_limit = 1s

fn main() {
  floor = box(0.0, 0.0, 200.0, 200.0)
  (rectangle, round) = (box(3.0, 3.0, 6.0, 5.0), circle(20, 2.0))
  check("repeated rectangle", floor, List.filled(1000, rectangle), :holes_meet(0, 1))
  check("repeated circle", floor, List.filled(200, round), :holes_meet(0, 1))
}

fn check(name: Str, outline: [Point], holes: [List<Point>], expected: BadPanel) {
  start = time_used()
  _ = Panel(outline, holes) catch reason {
    took = time_used() - start
    Console.print("{name}: {reason}, in {took}")
    if reason != expected { fail Wrong { panel: name, what: "{reason}" } }
    if took > time_limit { fail Wrong { panel: name, what: "it took {took}" } }
    return
  }

  fail Wrong { panel: name, what: "it's accepted" }
}

// This leaves out whatever else the machine was doing.
fn time_used() -> Duration {
  :ok(micros, _, _) = Process.resource_usage() else panic("a process can read its own time")
  Duration.from_ms(micros / 1000)
}

fn box(left: F64, bottom: F64, right: F64, top: F64) -> List<Point> {
  [(left, bottom), (right, bottom), (right, top), (left, top)].map(((x, y)) => Point { x, y })
}

// It's around (10, 10).
fn circle(count: Size, radius: F64) -> List<Point> {
  List.filled_by(count, i => {
    radians = tau * F64(i) / F64(count)
    Point { x: 10.0 + radius * radians.cos(), y: 10.0 + radius * radians.sin() }
  })
}
