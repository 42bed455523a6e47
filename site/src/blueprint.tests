import random
import ./samples { drawn_draft, full_grid, ledge, tied }
import ./trial { Trial }

fn goals(blueprint: Blueprint) -> (Int, Int)? {
  blueprint.level().map(it => (it.goal(), it.record))
}

test "the maker's planting sets the basket and the goals, however little it covers" {
  expect goals(ledge(30, 330)) == (12, 14) and goals(ledge(30, 285)) == (17, 20)
  expect goals(ledge(90, 270)) == (4, 4) and goals(full_grid) == (140, 164)
  level = full_grid.level() else panic("it has goals")
  expect Parent.all.map(parent => level.empty_placement().spare(parent)) == [4, 4, 4, 4]
}

fn flaws_once_grown(blueprint: Blueprint) -> List<Flaw> {
  grown = survey_after_five_years(blueprint.frame(), Placement.of(blueprint.planting))
  flaws = reef_flaws(blueprint.frame(), blueprint.planting, grown)
  expect blueprint.is_sound() == flaws.is_empty()
  flaws
}

test "each flaw is found by itself" {
  good = ledge(30, 330)
  expect flaws_once_grown(good) == []
  expect reef_flaws(good.frame(), good.planting, none) == [:not_grown]
  expect flaws_once_grown(ledge(330, 30)) == [:in_pieces(:rose)]
  expect flaws_once_grown(Blueprint { ..good, planting: [none, none] }) == [:nothing_tied]
  expect flaws_once_grown(Blueprint { ..good, planting: [tied(:rose, 30), tied(:gold, 330)] })
    == [:lone_cutting(:rose), :lone_cutting(:gold)]
  cornered = good.drawing.map(line => line + ".") + ["......#"]
  expect flaws_once_grown(Blueprint { ..good, drawing: cornered }) == [:mesh_in_pieces]
  expect flaws_once_grown(Blueprint { ..good, drawing: [], planting: [] })
    == [:no_mesh, :nothing_tied]
}

test "a name has 1 to 30 characters of any size, between any spaces" {
  expect name_flaw(each("", "   ", "\u{a0}\u{3000}")) == Flaw.no_name
  letter = each("a", "é", "🐠")
  expect name_flaw(letter) is none and name_flaw("  {letter.repeat(30)} ") is none
  expect name_flaw(letter.repeat(31)) == Flaw.long_name
}

test "a blueprint that the workshop couldn't have written makes no level" {
  good = ledge(30, 330)
  bad = each(
    Blueprint { ..good, name: "" },
    Blueprint { ..good, name: " Ledge" },
    Blueprint { ..good, name: "x".repeat(31) },
    Blueprint { ..good, planting: good.planting[..1] },
    Blueprint { ..good, planting: good.planting + [none] },
    Blueprint { ..good, drawing: good.drawing + ["......"] },
    Blueprint { ..good, drawing: good.drawing.map(line => "." + line) },
    Blueprint { ..good, drawing: [Text("#é###")] + good.drawing },
    Blueprint { ..good, drawing: [Text("###")] + good.drawing },
    Blueprint { ..good, drawing: [good.drawing.join("\n")] },
    Blueprint { ..good, drawing: good.drawing.map(line => line + "#".repeat(12)) },
    Blueprint { ..good, drawing: List.filled(10, Text("######")) + good.drawing },
    Blueprint {
      ..good,
      drawing: ["o".repeat(17)],
      planting: List.filled(17, some(tied(:rose, 90))),
    },
  )

  expect bad.level() is none
}

test "a draft is kept just when it has no flaw, and then its hints win at the goals it showed" (
  seed: u64,
) {
  var dice = random.new(seed)
  for _ in 0..10 {
    draft = drawn_draft(edit dice)
    grown = survey_after_five_years(draft.frame(), Placement.of(draft.slots()))
    kept = Blueprint.to_keep(" Patch ", draft).level()
    expect (kept is not none) == reef_flaws(draft.frame(), draft.slots(), grown).is_empty()
    level = kept else continue
    expect level.key == Blueprint { ..Blueprint.to_keep("", draft), name: "Patch" }.key()
    expect level.record == grown.covered.size

    // The hints start from some other planting.
    var placement = level.empty_placement()
    for parent in level.tested.basket {
      placement.tie(dice.below(placement.slots.size), tied(parent, 15 * dice.below(24)))
    }

    for _ in level.tested.basket {
      if level.next_hint(placement) is some(tie) { level.follow_hint(edit placement, tie) }
    }

    expect Trial(level, placement).verdict(60) == :matched_the_diver
  }
}

test "a code reads back, and no shorter part of it can be read" (drawn: Blueprint) {
  blueprint = each(drawn, ledge(30, 330), full_grid)
  code = blueprint.code()
  expect Blueprint.from_code(code) == blueprint
  for size in 0..code.size { expect Blueprint.from_code(code[..size]) is none }
}

test "a code with one character changed is refused, or gives a frame that can be won" {
  code = ledge(30, 330).code()
  slip = each("A", "C", "g", "_")
  for at in 0..code.size {
    level = Blueprint.from_code(code[..at] + slip + code[at + 1..])?.level() else continue
    expect Trial(level, level.tested).verdict(60) == :matched_the_diver
  }
}
