// Five years of growth, a month at a time.
import ./coral { Cutting, Polyp, last_month }
import ./frame { Frame }

// A growing tip reached a polyp that was already there, or that arrived in the same month.
pub data Contact { tip: Polyp, met: Polyp }

// Both lists are in the order of their months.
pub data Reef { cuttings: List<Cutting>, polyps: List<Polyp>, contacts: List<Contact> }

pub fn Contact.is_fusion(self) -> Bool { @tip.parent == @met.parent }

pub fn grow(frame: Frame, cuttings: [Cutting]) -> Reef {
  var polyps = List<Polyp>(), contacts = List<Contact>()
  var tips = List.filled_by(cuttings.size, i => cuttings[i].first_polyp(i))
  for _ in 0..=last_month {
    // All of a month's tips arrive before any is judged, so their order gives none an advantage.
    polyps.extend(tips)
    (met, buds) = settle(frame, tips, polyps)
    contacts.extend(met)
    tips = buds
  }

  Reef { cuttings, polyps, contacts }
}

// Returns one month's contacts, and the next month's tips. A tip ends at its first contact, whether
// it merges into a relative or is stopped by a stranger, and is trimmed where it leaves the frame.
fn settle(frame: Frame, tips: [Polyp], polyps: [Polyp]) -> (List<Contact>, List<Polyp>) {
  var contacts = List<Contact>(), buds = List<Polyp>()
  for tip in tips {
    touched = polyps.filter(other => tip.touches(other))
    contacts.extend(touched.map(met => Contact { tip, met }))
    if touched.is_empty() { buds.extend(tip.buds().filter(bud => frame.holds(bud.at))) }
  }

  (contacts, buds)
}
