// The rules in README.md, written as plainly as they can be, to compare whole reefs against. It
// calls none of the code that it checks, and has its own copy of every number.
import math { tau }
import ./coral { Cutting, Parent }

// `path` has an L or an R for each fork on the way from the trunk. x and y are in thousandths of a
// millimeter.
pub data Dot { cutting: Int, path: Text, month: Int, x: Int, y: Int, degrees: Int }
Dot is Ordered

pub data PlainReef { parents: List<Parent>, dots: List<Dot>, meetings: List<(Dot, Dot)> }

data Habit { millimeters: Int, months: Int, degrees: Int }

table habit(parent: Parent) -> Habit {
  :rose   => Habit { millimeters: 4, months: 12, degrees: 30 }
  :gold   => Habit { millimeters: 4, months: 15, degrees: 45 }
  :violet => Habit { millimeters: 5, months: 18, degrees: 15 }
  :mint   => Habit { millimeters: 3, months: 12, degrees: 60 }
}

// `mesh` has the column and the row of each square.
pub fn grow_plainly(mesh: [(Int, Int)], cuttings: [Cutting]) -> PlainReef {
  var reef = PlainReef { parents: cuttings.map(it => it.parent), dots: [], meetings: [] }
  for cutting, it in cuttings {
    degrees = 15 * it.heading
    reef.dots.push(Dot { cutting, path: "", month: 0, x: it.at.x, y: it.at.y, degrees })
  }

  for month in 0..=60 {
    so_far = copy reef.dots
    for tip in so_far.filter(dot => dot.month == month) {
      met = so_far.filter(other => have_met(tip, other))
      reef.meetings.append(met.map(other => (tip, other)))
      if month == 60 or not met.is_empty() { continue }
      next = next_dots(tip, habit(reef.parents[tip.cutting]))
      reef.dots.append(next.filter(dot => mesh.has(square_of(dot))))
    }
  }

  reef
}

fn have_met(one: Dot, other: Dot) -> Bool {
  (across, down) = (one.x - other.x, one.y - other.y)
  if across * across + down * down > 100_000_000 { return false }
  one.cutting != other.cutting or not forks_of(one).any(fork => forks_of(other).has(fork))
}

// A fork is named by the branch that leads to it. A branch has one at each end.
fn forks_of(dot: Dot) -> List<Text> { [dot.path, dot.path.first_bytes(max(dot.path.size - 1, 0))] }

fn next_dots(tip: Dot, kind: Habit) -> List<Dot> {
  if tip.month == 0 or tip.month % kind.months != 0 { return [step(tip, kind, "", 0)] }
  [step(tip, kind, "L", -kind.degrees), step(tip, kind, "R", kind.degrees)]
}

fn step(tip: Dot, kind: Habit, side: Str, turn: Int) -> Dot {
  degrees = (tip.degrees + turn + 360) % 360
  angle = F64(degrees) * tau / 360.0
  Dot {
    cutting: tip.cutting,
    path: "{tip.path}{side}",
    month: tip.month + 1,
    x: tip.x + kind.millimeters * thousandths(angle.sin()),
    y: tip.y - kind.millimeters * thousandths(angle.cos()),
    degrees,
  }
}

fn thousandths(number: F64) -> Int { (1000.0 * number).round().to_int() else panic("it's small") }

fn square_of(dot: Dot) -> (Int, Int) { (dot.x.floor_div(40_000), dot.y.floor_div(40_000)) }

pub fn PlainReef.covered(self, month: Int) -> List<(Int, Int)> {
  squares = Set.of(@dots.filter(dot => dot.month <= month).map(dot => square_of(dot)))
  squares.map(square => square).sorted()
}

// Each colony is a sorted list of its cuttings.
pub fn PlainReef.colonies(self, month: Int) -> List<List<Int>> {
  var groups = List.filled_by(@parents.size, cutting => List.filled(1, Int(cutting)))
  for (tip, met) in @meetings {
    if tip.month > month or @parents[tip.cutting] != @parents[met.cutting] { continue }
    fused = groups.filter(group => group.has(tip.cutting) or group.has(met.cutting))
    groups.retain(group => not fused.has(group))
    groups.push(fused.flat_map(group => group).sorted())
  }

  groups.sorted()
}
