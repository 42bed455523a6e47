// A proof that no cutting gains anything from its place in the list.
part of reef

// Cutting i of one list is cutting there[i] of the other, and `back` undoes that.
spec fn is_reordering(one: [Cutting], other: [Cutting], there: [Int], back: [Int]) -> Bool {
  leads_to(one, other, there, back) and leads_to(other, one, back, there)
}

spec fn leads_to(one: [Cutting], other: [Cutting], there: [Int], back: [Int]) -> Bool {
  there.size == one.size
    and every i, place in there { other.get(place) == one[i] and back.get(place) == i }
}

// Either reef can be `a`, so each has all that the other has.
pub proof fn order_makes_no_difference(frame: Frame, a: Reef, b: Reef, there: [Int], back: [Int]) {
  require grow(frame, a.cuttings) returns _, identical(grow(frame, a.cuttings), a)
  require grow(frame, b.cuttings) returns _, identical(grow(frame, b.cuttings), b)
  require is_reordering(a.cuttings, b.cuttings, there, back)
  claim every polyp in a.polyps { b.polyps.has(renumbered(polyp, there)) }
  claim every contact in a.contacts {
    b.contacts.has(Contact {
      tip: renumbered(contact.tip, there),
      met: renumbered(contact.met, there),
    })
  }

  all_months_match(frame, a, b, there, back, last_month + 1)
}

spec fn renumbered(polyp: Polyp, there: [Int]) -> Polyp {
  Polyp { ..polyp, cutting: there.get(polyp.cutting) else -1 }
}

spec fn matches_before(month: Int, a: Reef, b: Reef, there: [Int]) -> Bool {
  every polyp in a.polyps {
    if polyp.month < month { b.polyps.has(renumbered(polyp, there)) }
  }
}

// This gathers what `grow` claims about polyps.
spec fn follows_the_rules(frame: Frame, reef: Reef) -> Bool {
  (cuttings, polyps) = (reef.cuttings, reef.polyps)
  starts = every polyp: Polyp {
    if is_as_tied(polyp, cuttings) { polyps.has(polyp) }
  }

  stops = every polyp in polyps {
    has_clear_origin(polyp, polyps)
      and (is_as_tied(polyp, cuttings) or (1 <= polyp.month <= 60 and frame.holds(polyp.at)))
  }

  grows_on = every tip in polyps {
    every bud: Polyp {
      if tip.month < 60 and is_clear(tip, polyps) and is_bud_of(bud, tip) and frame.holds(bud.at) {
        polyps.has(bud)
      }
    }
  }

  starts and stops and grows_on
}

proof fn all_months_match(frame: Frame, a: Reef, b: Reef, there: [Int], back: [Int], month: Int) {
  require is_reordering(a.cuttings, b.cuttings, there, back)
  require follows_the_rules(frame, a), follows_the_rules(frame, b)
  claim matches_before(month, a, b, there) and matches_before(month, b, a, back)

  if month > 0 {
    all_months_match(frame, a, b, there, back, month - 1)
    next_month_matches(frame, a, b, there, back, month - 1)
    next_month_matches(frame, b, a, back, there, month - 1)
  }
}

proof fn next_month_matches(frame: Frame, a: Reef, b: Reef, there: [Int], back: [Int], month: Int) {
  require is_reordering(a.cuttings, b.cuttings, there, back)
  require follows_the_rules(frame, a), follows_the_rules(frame, b)
  require matches_before(month, a, b, there), matches_before(month, b, a, back)
  claim matches_before(month + 1, a, b, there)

  prove every bud in a.polyps {
    if bud.month == month { b.polyps.has(renumbered(bud, there)) }
  } by {
    if month == 0 {
      prove is_as_tied(renumbered(bud, there), b.cuttings)
    } else if a.polyps.first_where(it => is_bud_of(bud, it) and is_clear(it, a.polyps))
        is some(tip) {
      // The bud's tip is clear in b too, since anything in its way there would also be in a.
      prove every met in b.polyps { not runs_into(renumbered(tip, there), met) } by {
        prove if met.month <= tip.month { not runs_into(tip, renumbered(met, back)) }
      }

      prove is_bud_of(renumbered(bud, there), renumbered(tip, there))
    }
  }
}
