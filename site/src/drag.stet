// What a press on the picture takes hold of, and what dragging it does to a placement.
import ./coral { Cutting }
import ./frame { Frame }
import ./layout { Spot, angle_of, heading_toward, spot_of }
import ./placement { Placement, Tied }

const handle_distance = 58.0

// A press this near to a tie point or a handle counts as being on it.
const grab_distance = 32.0

// A cutting is carried by its knot, and turned by its handle.
pub type Part = knot | handle
pub data Grip { tie: Int, part: Part }

// `new_cutting` is what the press took from the basket, and `reached` is none until the pointer has
// moved.
pub data Drag { pointer: Int, grip: Grip, new_cutting: Tied? = none, reached: Spot? = none }

pub fn handle_of(cutting: Cutting) -> Spot {
  spot_of(cutting.at).moved(angle_of(cutting.heading), handle_distance)
}

pub fn grip_at(frame: Frame, placement: Placement, spot: Spot) -> Grip? {
  var grips = List<(Grip, F64)>()
  for tie, point in frame.ties {
    grips.push((Grip { tie, part: :knot }, spot.distance_to(spot_of(point))))
    cutting = placement.cutting(frame, tie) else continue
    grips.push((Grip { tie, part: :handle }, spot.distance_to(handle_of(cutting))))
  }

  (grip, distance) = try grips.min_by(entry => entry.1)
  if distance <= grab_distance { grip } else { none }
}

pub fn Drag.with_new_cutting(self, take placement: Placement) -> Placement {
  if @new_cutting is some(cutting) { placement.tie(@grip.tie, cutting) }
  placement
}

// The placement that there would be if the pointer were let go now.
pub fn Drag.outcome(self, frame: Frame, take placement: Placement) -> Placement {
  spot = @reached else return placement
  knot = spot_of(frame.ties[@grip.tie])
  if spot.distance_to(knot) <= grab_distance { return placement }

  target = tie_near(frame, spot)
  if @grip.part == :handle {
    placement.aim(@grip.tie, heading_toward(knot, spot))
  } else if target is some(tie) {
    placement.swap(@grip.tie, tie)
  } else if not spot.is_on(frame) {
    placement.untie(@grip.tie)
  }

  placement
}

// Tie points in neighboring squares can both be within reach, so this takes the nearest.
fn tie_near(frame: Frame, spot: Spot) -> Int? {
  tie = try frame.ties.find_min_by(point => spot.distance_to(spot_of(point)))
  if spot.distance_to(spot_of(frame.ties[tie])) <= grab_distance { tie } else { none }
}
