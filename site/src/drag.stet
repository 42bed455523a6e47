// What a press on the picture takes hold of, and what dragging it does to a placement.
import ./coral { Cutting }
import ./frame { Frame }
import ./layout { Spot, angle_of, heading_toward, spot_of }
import ./placement { Placement, Tied }

const handle_distance = 58.0

// This includes its rim.
pub const handle_radius = 9.6

// A press that misses still takes the nearest letter or handle, if its middle is this near.
const grab_distance = 32.0

// A cutting is carried by its knot, and turned by its handle.
pub type Part = knot | handle
pub data Grip { tie: Int, part: Part }

// `new_cutting` is what the press took from the basket, and `reached` is none until the pointer has
// moved.
pub data Drag { grip: Grip, new_cutting: Tied? = none, reached: Spot? = none }

pub fn handle_of(cutting: Cutting) -> Spot {
  spot_of(cutting.at).moved(angle_of(cutting.heading), handle_distance)
}

// The tie points that have cuttings, from the one that's painted first to the one on top.
pub fn bottom_to_top(placement: Placement, chosen: Int?) -> List<Int> {
  placement.taken_ties().sorted_by(tie => chosen == tie)
}

// A press takes what shows there. The letters lie over the handles, and each over those before it.
pub fn grip_at(
  frame: Frame,
  placement: Placement,
  chosen: Int?,
  spot: Spot,
  letter_radius: F64,
) -> Grip? {
  var grips = List<(Grip, F64)>()
  for tie in bottom_to_top(placement, chosen) {
    cutting = placement.cutting(frame, tie) else continue
    grips.push((Grip { tie, part: :handle }, spot.distance_to(handle_of(cutting))))
  }

  for tie, point in frame.ties {
    grips.push((Grip { tie, part: :knot }, spot.distance_to(spot_of(point))))
  }

  on_top = grips.last_where(((grip, distance)) => {
    distance <= if grip.part == :knot { letter_radius } else { handle_radius }
  })

  if on_top is some((grip, _)) { return grip }
  (nearest, distance) = try grips.min_by(entry => entry.1)
  if distance <= grab_distance { nearest } else { none }
}

pub fn Drag.with_new_cutting(self, take placement: Placement) -> Placement {
  if @new_cutting is some(cutting) { placement.tie(@grip.tie, cutting) }
  placement
}

// The placement that there would be if the pointer were let go now.
pub fn Drag.outcome(self, frame: Frame, take placement: Placement) -> Placement {
  placement = @with_new_cutting(placement)
  spot = @reached else return placement
  knot = spot_of(frame.ties[@grip.tie])
  if spot.distance_to(knot) <= grab_distance { return placement }

  target = tie_near(frame, spot)
  if @grip.part == :handle {
    placement.aim(@grip.tie, heading_toward(knot, spot))
  } else if target is some(tie) {
    placement.swap(@grip.tie, tie)
  } else if not spot.is_on(frame) {
    placement.untie(@grip.tie)
  }

  placement
}

// Tie points in neighboring squares can both be within reach, so this takes the nearest.
fn tie_near(frame: Frame, spot: Spot) -> Int? {
  tie = try frame.ties.find_min_by(point => spot.distance_to(spot_of(point)))
  if spot.distance_to(spot_of(frame.ties[tie])) <= grab_distance { tie } else { none }
}
