import ./coral { Parent }
import ./geometry { Heading, Point }
import ./helpers { cutting_at, down, open_frame, right, up }

fn last_month_of(reef: Reef, cutting: Int) -> Int? {
  reef.polyps.filter(polyp => polyp.cutting == cutting).map(polyp => polyp.month).max()
}

fn places_in(reef: Reef, month: Int) -> List<Point> {
  reef.polyps.filter(polyp => polyp.month == month).map(polyp => polyp.at)
}

test "a tip grows straight ahead, and then forks to both sides" {
  reef = grow(open_frame, [cutting_at(:rose, 300, 500, up)])
  expect places_in(reef, 12) == [Point { x: 300_000, y: 452_000 }]
  expect places_in(reef, 13) == [Point { x: 298_000, y: 448_536 }, Point { x: 302_000, y: 448_536 }]
}

test "tips double at the parent's interval, and growth ends after five years" {
  reef = grow(open_frame, [cutting_at(:violet, 300, 500, up)])
  tips = [18, 19, 36, 37, 54, 55, 60, 61].map(month => places_in(reef, month).size)
  expect tips == [1, 2, 2, 4, 4, 8, 8, 0]
}

test "a tip is trimmed at the edge of the frame" {
  expect last_month_of(grow(open_frame, [cutting_at(:rose, 300, 22, up)]), 0) == 5
}

test "whoever gets to a crossing first grows on, and the stranger stops" {
  // Rose passes (300, 480) in month 5. Gold comes within 10 millimeters of it in month 10.
  reef = grow(open_frame, [cutting_at(:gold, 252, 480, right), cutting_at(:rose, 300, 500, up)])
  expect (last_month_of(reef, 0), last_month_of(reef, 1)) == (some(10), some(60))
  expect reef.contacts[0].tip.cutting == 0 and not reef.contacts[0].is_fusion()
}

test "a tip that's only just past a crossing is stopped along with the stranger" {
  // Rose passes (300, 480) in month 5. A month later it's 4 millimeters on, and Gold is 8 short.
  reef = grow(open_frame, [cutting_at(:gold, 268, 480, right), cutting_at(:rose, 300, 500, up)])
  expect (last_month_of(reef, 0), last_month_of(reef, 1)) == (some(6), some(6))
}

test "a branch that was stopped earlier isn't there to stop anyone later" {
  gold = cutting_at(:gold, 280, 490, right)
  violet = cutting_at(:violet, 335, 570, up)
  rose = cutting_at(:rose, 300, 490, up)
  expect last_month_of(grow(open_frame, [violet, gold]), 0) == 15
  expect places_in(grow(open_frame, [violet, gold, rose]), 18).has(Point { x: 335_000, y: 480_000 })
}

test "tips that meet head on both end, and fuse only if they're relatives" {
  other = each(Parent.rose, Parent.gold)
  reef = grow(open_frame, [cutting_at(:rose, 300, 300, down), cutting_at(other, 300, 350, up)])
  expect (last_month_of(reef, 0), last_month_of(reef, 1)) == (some(5), some(5))
  expect reef.contacts.map(contact => contact.is_fusion()) == [other == :rose, other == :rose]
}

test "a cutting's own branches end where they meet, and its others grow on" {
  // After the third fork, in month 36, branches 11 and 12 are 48 millimeters apart. They close by 4
  // a month.
  reef = grow(open_frame, [cutting_at(:rose, 300, 500, up)])
  first = reef.contacts[..2].map(it => (it.tip.month, Int(it.tip.branch), Int(it.met.branch)))
  expect first == [(46, 11, 12), (46, 12, 11)]
  expect [46, 47, 49].map(month => places_in(reef, month).size) == [8, 6, 12]
}

type Millimeters = Int where 200 <= it <= 400
data Spot { parent: Parent, x: Millimeters, y: Millimeters, heading: Heading }

fn shape(reef: Reef) -> List<(Int, Int, Int, Int)> {
  reef.polyps.map(polyp => (polyp.month, polyp.at.x, polyp.at.y, Int(polyp.parent))).sorted()
}

test "the order of the cuttings makes no difference" (a: Spot, b: Spot, c: Spot) {
  cuttings = [a, b, c].map(spot => cutting_at(spot.parent, spot.x, spot.y, spot.heading))
  expect shape(grow(open_frame, cuttings)) == shape(grow(open_frame, cuttings.reversed()))
}
