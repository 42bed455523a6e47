// Paints living coral. `time` is in months, and may be partway through one.
import browser
import ../coral { Polyp }
import ../layout { Spot, angle_of, spot_of }
import ../reef { Contact }
import ./brush { disc, line, scatter, shades }

// One month's length of branch, or the tissue that joins two fused polyps.
data Limb { polyp: Polyp, from: Spot, to: Spot, width: F64 }

pub fn paint_coral(pen: CanvasRenderingContext2D, polyps: [Polyp], contacts: [Contact], time: F64) {
  limbs = polyps.filter(polyp => age(polyp, time) > -1.0).map(polyp => limb(polyp, time))
  welds = welded(contacts)
    .filter(contact => age(contact.tip, time) >= 0.0)
    .map(contact => Limb { ..limb(contact.tip, time), from: spot_of(contact.met.at) })
  tissue = limbs + welds

  // Each layer is finished before the next begins, so that no seam shows where limbs meet.
  for part in tissue {
    pen.stroke_style = shades(part.polyp.parent).dark
    line(pen, part.from, part.to, part.width + 1.8)
  }

  for part in tissue {
    pen.stroke_style = shades(part.polyp.parent).body
    line(pen, part.from, part.to, part.width)
  }

  for part in limbs { paint_cup(pen, part) }
}

fn welded(contacts: [Contact]) -> List<Contact> {
  // Tissue is painted between relatives that have touched, and never between strangers.
  claim every contact: Contact {
    result.has(contact) == (contacts.has(contact) and contact.tip.parent == contact.met.parent)
  }

  contacts.filter(contact => contact.is_fusion())
}

fn age(polyp: Polyp, time: F64) -> F64 { time - F64(polyp.month) }

fn quirk(polyp: Polyp) -> F64 { scatter(F64(polyp.at.x + 7 * polyp.at.y) / 1000.0) }

// Limbs thicken as they age, but stay inside the contact distance.
fn limb(polyp: Polyp, time: F64) -> Limb {
  (end, angle, pace) = (spot_of(polyp.at), angle_of(polyp.heading), F64(polyp.parent.pace))
  maturity = (age(polyp, time) / 48.0).clamp(0.0, 1.0).sqrt()
  Limb {
    polyp,
    from: end.moved(angle, -pace),
    to: end.moved(angle, pace * min(age(polyp, time), 0.0)),
    width: 2.8 + 4.6 * maturity + 0.8 * quirk(polyp),
  }
}

// Each polyp sits in a little cup, on alternate sides of its branch.
fn paint_cup(pen: CanvasRenderingContext2D, part: Limb) {
  polyp = part.polyp
  side = if polyp.month % 2 == 0 { 1.0 } else { -1.0 }
  angle = angle_of(polyp.heading) + side * (0.35 + 0.9 * quirk(polyp))
  mouth = part.from.moved(angle, part.width / 2.0 + 2.2)
  pen.stroke_style = shades(polyp.parent).body
  line(pen, part.from, mouth, 2.6)
  pen.fill_style = shades(polyp.parent).light
  disc(pen, mouth, 1.05)
}
