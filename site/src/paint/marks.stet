// Marks the places where one cutting met another.
import browser
import math { tau }
import ../geometry { millimeter, squared_distance }
import ../layout { Spot, angle_of, spot_of }
import ../reef { Contact }
import ./brush { line, ring }

const ripple_months = 8.0

pub fn paint_marks(
  pen: CanvasRenderingContext2D,
  contacts: [Contact],
  time: F64,
  has_ripples: Bool,
) {
  for contact in meetings(contacts) {
    age = time - F64(contact.tip.month)
    if age < 0.0 { continue }
    if contact.is_fusion() { paint_fusion(pen, contact) } else { paint_stop(pen, contact) }
    if has_ripples and age < ripple_months {
      pen.stroke_style = "rgb(255 255 255 / {1.0 - age / ripple_months})"
      ring(pen, spot_of(contact.tip.at), 11.0 + 3.0 * age, 1.5)
    }
  }
}

// Several polyps often touch in one place, which needs only one mark.
fn meetings(contacts: [Contact]) -> List<Contact> {
  // A cutting that meets only itself gets no mark.
  claim every mark in result { contacts.has(mark) and mark.tip.cutting != mark.met.cutting }

  // Any other contact has a mark of its own kind nearby, which doesn't come later than it does.
  claim every i, contact in contacts {
    contact.tip.cutting == contact.met.cutting or any mark in result {
      contacts[..i + 1].has(mark)
        and (mark.tip.parent == mark.met.parent) == (contact.tip.parent == contact.met.parent)
        and mark.tip.parent == contact.tip.parent
        and squared_distance(mark.tip.at, contact.tip.at) <= 14_000 * 14_000
    }
  }

  var kept = List<Contact>()
  for contact in contacts {
    if contact.tip.cutting == contact.met.cutting { continue }
    if not kept.any(earlier => share_a_mark(earlier, contact)) { kept.push(contact) }
  }

  kept
}

fn share_a_mark(one: Contact, other: Contact) -> Bool {
  one.is_fusion() == other.is_fusion()
    and one.tip.parent == other.tip.parent
    and one.tip.at.is_within(14 * millimeter, other.tip.at)
}

fn paint_fusion(pen: CanvasRenderingContext2D, contact: Contact) {
  proved require contact.tip.parent == contact.met.parent
    and contact.tip.cutting != contact.met.cutting

  (tip, met) = (spot_of(contact.tip.at), spot_of(contact.met.at))
  pen.stroke_style = "rgb(255 255 255 / 0.85)"
  ring(pen, Spot { x: (tip.x + met.x) / 2.0, y: (tip.y + met.y) / 2.0 }, 11.0, 1.3)
}

fn paint_stop(pen: CanvasRenderingContext2D, contact: Contact) {
  proved require contact.tip.parent != contact.met.parent

  angle = angle_of(contact.tip.heading)
  end = spot_of(contact.tip.at).moved(angle, 2.5)
  (left, right) = (end.moved(angle - tau / 4.0, 5.5), end.moved(angle + tau / 4.0, 5.5))
  pen.stroke_style = "#06283a"
  line(pen, left, right, 5.0)
  pen.stroke_style = "white"
  line(pen, left, right, 2.6)
}
