import landmarks { Landmark, Rules, Settings }
import random
import ./signals { index_of, outcome, shifted, tune }

test "a winner needs the minimum support" {
  index = index_of([tune(1, 100), tune(2, 100)])
  expect outcome(index.locate(tune(2, 100)[10..18])) == "1 at 0 x8"
  expect outcome(index.locate(tune(2, 100)[10..17])) == "not found"
  expect outcome(index.locate(tune(3, 100))) == "not found"
  expect outcome(index.locate([])) == "not found"
}

test "a winner needs the margin, even over a rival that's short of the minimum support" {
  index = index_of([tune(1, 5), tune(1, 100)])
  expect outcome(index.locate(tune(1, 9))) == "1 at 0 x9"
  expect outcome(index.locate(tune(1, 8))) == "1 at 0 x8 or 0 at 0 x5"
  expect index.locate(tune(1, 9)).winner()?.recording == "1"
  expect index.locate(tune(1, 8)).winner() is none
}

test "with no rival, the margin is counted from 0" {
  index = index_of([tune(1, 100)])
  rules = Rules { min_support: 2, min_margin: 5 }
  expect outcome(index.locate(tune(1, 5), rules)) == "0 at 0 x5"
  expect outcome(index.locate(tune(1, 4), rules)) == "not found"
}

test "a tie has no winner under the loosest rules" {
  index = index_of([tune(1, 20), tune(1, 20)])
  rules = Rules { min_support: 1, min_margin: 1, rivals: each(:other_places, :other_recordings) }
  expect outcome(index.locate(tune(1, 20), rules)) == "0 at 0 x20 or 1 at 0 x20"
}

test "a chorus is its own rival, unless only other recordings are" {
  chorus = tune(1, 20)
  index = index_of([shifted(chorus, 1000) + shifted(chorus, 3000), tune(2, 100)])
  expect outcome(index.locate(chorus)) == "0 at 1000 x20 or 0 at 3000 x20"
  expect outcome(index.locate(chorus, Rules { rivals: :other_recordings })) == "0 at 1000 x20"
}

test "an excerpt is found with a third of it lost, the rest jittered and as many extras" {
  seed = each(0..20)
  index = index_of(List.filled_by(20, number => tune(number, 300)), Settings { tolerance: 1 })
  var rng = random.new(1000 + seed), query = List<Landmark>()
  for landmark in shifted(tune(seed, 300)[100..150], -1000) {
    if rng.below(3) > 0 {
      query.push(Landmark { ..landmark, time: landmark.time + rng.below(3) - 1 })
    }

    query.push(Landmark { time: rng.below(500), label: rng.below(500) })
  }

  expect index.locate(query) is :found(winner)
    and winner.recording == "{seed}"
    and winner.offset == 1000
}
