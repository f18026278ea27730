import random { Rng }

// Of 10,000 jobs, 100 have a pump.
fn with_pump(
  companion: Str,
  together: Count,
  came_back: Count = 0,
  elsewhere: Count = 0,
) -> Candidate {
  evidence = Evidence {
    all_jobs: 10_000,
    trigger_jobs: 100,
    companion_jobs: together + elsewhere,
    together,
    came_back,
    all_alone: 0,
    trigger_alone: 0,
    companion_alone: 0,
  }

  Candidate { trigger: "pump", companion, evidence, is_muted: false }
}

fn chosen(candidates: [Candidate], basket: [Text] = [], unfit: Str = "") -> Text {
  types: List<Text> = candidates.map(candidate => candidate.companion)
  choose(candidates, Set.of(basket), Set.of(types.filter(part_type => part_type != unfit)))
    .map(candidate => candidate.companion)
    .join(" ")
}

test "the three best are chosen, after those that don't fit or are in the basket" {
  candidates = [
    with_pump("belt", 30),
    with_pump("gasket", 90),
    with_pump("clamp", 20),
    with_pump("hose", 50),
  ]
  expect chosen(candidates) == "gasket hose belt"
  expect chosen(candidates, basket: ["hose"]) == "gasket belt clamp"
  expect chosen(candidates, unfit: "gasket") == "hose belt clamp"
  expect chosen([]) == ""
}

test "a type is suggested once, and ties go by its code" {
  expect chosen([with_pump("hose", 40), with_pump("hose", 50), with_pump("belt", 50)])
    == "belt hose"
}

test "a comeback counts three times" {
  gasket = with_pump("gasket", 30, came_back: 10)
  expect gasket.evidence.score() == 500
  expect chosen([with_pump("belt", 50), gasket, with_pump("hose", 51)]) == "hose gasket belt"
}

test "a single comeback wins, even where it's too few to show in the score" {
  usual = Evidence { ..always_together(5000, 100_000), trigger_jobs: 10_000 }
  forgotten = Evidence { ..usual, came_back: 1 }
  expect usual.score() == forgotten.score()
  expect chosen([
    Candidate { trigger: "pump", companion: "belt", evidence: usual, is_muted: false },
    Candidate { trigger: "pump", companion: "gasket", evidence: forgotten, is_muted: false },
  ]) == "gasket belt"
}

test "a rare companion is only worth a reminder if people come back for it" {
  expect chosen([with_pump("belt", 9), with_pump("hose", 10), with_pump("seal", 5, came_back: 3)])
    == "seal hose"
}

test "popularity isn't a link, however often people come back" {
  expect chosen([with_pump("towel", 100, came_back: 100, elsewhere: 9900)]) == ""
  expect chosen([with_pump("towel", 40, came_back: 40, elsewhere: 3960)]) == ""
}

test "a link has to double the companion's rate" {
  expect chosen([with_pump("coolant", 80, elsewhere: 3960)]) == "coolant"
  expect chosen([with_pump("coolant", 80, elsewhere: 3961)]) == ""
}

fn always_together(together: Count, all_jobs: Count) -> Evidence {
  Evidence {
    all_jobs,
    trigger_jobs: together,
    companion_jobs: together,
    together,
    came_back: 0,
    all_alone: 0,
    trigger_alone: 0,
    companion_alone: 0,
  }
}

test "a few jobs prove nothing, and nor do jobs that are all alike" {
  expect not always_together(4, 1000).is_linked()
  expect not always_together(5, 15).is_linked()
  expect always_together(5, 16).is_linked()
  expect not always_together(1000, 1000).is_linked()
}

test "with no other repair to compare with, a part has to be in most of the repair's jobs" {
  gasket = Evidence { ..always_together(10, 120), all_alone: 100, trigger_jobs: 20 }
  expect not gasket.is_linked()
  expect Evidence { ..gasket, together: 11, companion_jobs: 11 }.is_linked()
  expect Evidence { ..gasket, all_alone: 70 }.is_linked()
}

test "the largest counts don't overflow" {
  expect always_together(1 << 30, (1 << 31) - 1).is_linked()
}

// Ten repairs, from common to rare, have two types each. Towels are added without regard to which.
fn random_repairs(edit rng: Rng, towel_percent: Int) -> List<List<Text>> {
  List.filled_by(400, _ => {
    kit = min(rng.below(10), rng.below(10))
    var types: List<Text> = ["main {kit}", "seal {kit}"]
    if rng.below(100) < towel_percent { types.push("towel") }
    types
  })
}

// The store also has `alone` sales of some other single item.
fn evidence_in(repairs: [List<Text>], alone: Count, trigger: Text, companion: Text) -> Evidence {
  Evidence {
    all_jobs: repairs.size + alone,
    trigger_jobs: repairs.count(types => types.has(trigger)),
    companion_jobs: repairs.count(types => types.has(companion)),
    together: repairs.count(types => types.has(trigger) and types.has(companion)),
    came_back: 0,
    all_alone: alone,
    trigger_alone: 0,
    companion_alone: 0,
  }
}

test "only a repair's own parts are linked, however common towels and one-item sales are" {
  var rng = random.new(1)
  (towel_percent, alone) = (each(10, 30, 60, 95, 99, 100), each(0, 400, 40_000))
  for _ in 0..5 {
    repairs = random_repairs(edit rng, towel_percent)
    sold = Set.of(repairs.flat_map(types => types))
    for trigger in sold {
      for companion in sold.filter(other => other != trigger) {
        evidence = evidence_in(repairs, alone, trigger, companion)
        is_one_kit = trigger.cut(' ').1 == companion.cut(' ').1
        expect evidence.is_linked() == (is_one_kit and evidence.together >= 5)
      }
    }
  }
}
