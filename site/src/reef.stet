// Five years of growth, a month at a time.
import ./coral { Cutting, Polyp, are_in_contact, is_bud_of, last_month }
import ./frame { Frame }

part proofs/order

// A growing tip reached a polyp that was already there, or that arrived in the same month.
pub data Contact { tip: Polyp, met: Polyp }

pub type Reef {
  pub readonly cuttings: List<Cutting>,
  pub readonly polyps: List<Polyp>,
  pub readonly contacts: List<Contact>,
}
  claim every polyp in @polyps { grew_from(polyp, @cuttings) }
  claim every contact in @contacts {
    grew_from(contact.tip, @cuttings) and grew_from(contact.met, @cuttings)
  }

pub spec fn grew_from(polyp: Polyp, cuttings: [Cutting]) -> Bool {
  0 <= polyp.cutting < cuttings.size and cuttings[polyp.cutting].parent == polyp.parent
}

// Only what has grown by a tip's own month can be in its way.
spec fn runs_into(tip: Polyp, other: Polyp) -> Bool {
  other.month <= tip.month and are_in_contact(tip, other)
}

spec fn is_clear(tip: Polyp, polyps: [Polyp]) -> Bool {
  every other in polyps { not runs_into(tip, other) }
}

spec fn has_clear_origin(bud: Polyp, polyps: [Polyp]) -> Bool {
  bud.month == 0 or any tip in polyps { is_bud_of(bud, tip) and is_clear(tip, polyps) }
}

spec fn is_as_tied(polyp: Polyp, cuttings: [Cutting]) -> Bool {
  grew_from(polyp, cuttings)
    and polyp.month == 0
    and polyp.branch == 1
    and polyp.at == cuttings[polyp.cutting].at
    and polyp.heading == cuttings[polyp.cutting].heading
}

pub fn Contact.is_fusion(self) -> Bool { @tip.parent == @met.parent }

pub fn grow(frame: Frame, cuttings: [Cutting]) -> Reef {
  claim result.cuttings == cuttings

  // Earlier contacts come first.
  claim every i in 1..result.contacts.size {
    result.contacts[i - 1].tip.month <= result.contacts[i].tip.month
  }

  // Every contact really happened, and none is missed.
  claim every contact in result.contacts {
    result.polyps.has(contact.tip)
      and result.polyps.has(contact.met)
      and runs_into(contact.tip, contact.met)
  }

  claim every tip in result.polyps {
    every met in result.polyps {
      if runs_into(tip, met) { result.contacts.has(Contact { tip, met }) }
    }
  }

  // Nothing grows on from a tip that ran into something.
  claim every polyp in result.polyps { has_clear_origin(polyp, result.polyps) }

  // Each cutting starts as one polyp where it was tied, and all that grows later is on the mesh.
  claim every polyp: Polyp {
    if is_as_tied(polyp, cuttings) { result.polyps.has(polyp) }
  }

  claim every polyp in result.polyps {
    is_as_tied(polyp, cuttings) or (1 <= polyp.month <= 60 and frame.holds(polyp.at))
  }

  // A tip with nothing in its way does grow on, until the five years are over or the mesh ends.
  claim every tip in result.polyps {
    every bud: Polyp {
      if tip.month < 60
          and is_clear(tip, result.polyps)
          and is_bud_of(bud, tip)
          and frame.holds(bud.at) {
        result.polyps.has(bud)
      }
    }
  }

  var polyps = List<Polyp>(), contacts = List<Contact>()
  var tips = List.filled_by(cuttings.size, i => cuttings[i].first_polyp(i))
  for month in 0..=last_month {
    invariant every tip in tips { tip.month == month and grew_from(tip, cuttings) }
    invariant every polyp in polyps { polyp.month < month and grew_from(polyp, cuttings) }
    invariant every contact in contacts {
      polyps.has(contact.tip) and polyps.has(contact.met) and runs_into(contact.tip, contact.met)
    }

    invariant every tip in tips { has_clear_origin(tip, polyps) }
    invariant every polyp in polyps { has_clear_origin(polyp, polyps) }
    invariant every polyp: Polyp {
      if is_as_tied(polyp, cuttings) {
        if month == 0 { tips.has(polyp) } else { polyps.has(polyp) }
      }
    }

    invariant every tip in polyps {
      every bud: Polyp {
        if is_clear(tip, polyps) and is_bud_of(bud, tip) and frame.holds(bud.at) {
          if bud.month == month { tips.has(bud) } else { polyps.has(bud) }
        }
      }
    }

    // All of a month's tips arrive before any is judged, so their order gives none an advantage.
    polyps.extend(tips)
    new_contacts = find_contacts(tips, polyps)
    contacts.extend(new_contacts)
    tips = next_tips(frame, tips, new_contacts)
  }

  Reef { cuttings, polyps, contacts }
}

fn find_contacts(tips: [Polyp], polyps: [Polyp]) -> List<Contact> {
  claim every contact in result {
    tips.has(contact.tip) and polyps.has(contact.met) and are_in_contact(contact.tip, contact.met)
  }

  claim every tip in tips {
    every met in polyps {
      if are_in_contact(tip, met) { result.has(Contact { tip, met }) }
    }
  }

  var contacts = List<Contact>()
  for tip in tips {
    for met in polyps {
      if tip.touches(met) { contacts.push(Contact { tip, met }) }
    }
  }

  contacts
}

// A tip ends at its first contact, whether it merges into a relative or is stopped by a stranger.
// It's also trimmed where it would leave the frame.
fn next_tips(frame: Frame, tips: [Polyp], contacts: [Contact]) -> List<Polyp> {
  claim every bud in result {
    frame.holds(bud.at) and any tip in tips {
      is_bud_of(bud, tip) and every contact in contacts { contact.tip != tip }
    }
  }

  claim every tip in tips {
    every bud: Polyp {
      if is_bud_of(bud, tip) and frame.holds(bud.at) {
        result.has(bud) or any contact in contacts { contact.tip == tip }
      }
    }
  }

  var buds = List<Polyp>()
  for tip in tips {
    if contacts.any(contact => contact.tip == tip) { continue }
    buds.extend(tip.buds().filter(bud => frame.holds(bud.at)))
  }

  buds
}
