// Putting a few askers straight into their places loses none of them.
part of fairness

spec fn placed(askers: [Asker], places: [Int]) -> [Asker] {
  require askers.size == few, places.size == few

  [
    asker_at(askers, places, 0),
    asker_at(askers, places, 1),
    asker_at(askers, places, 2),
    asker_at(askers, places, 3),
  ]
}

spec fn asker_at(askers: [Asker], places: [Int], place: Int) -> Asker {
  require askers.size == few, places.size == few

  if places[0] == place {
    askers[0]
  } else if places[1] == place {
    askers[1]
  } else if places[2] == place {
    askers[2]
  } else {
    askers[3]
  }
}

proof fn placing_keeps_all(askers: [Asker], places: [Int], count: Int) {
  require askers.size == few, places.size == few, 0 < count <= few
  require every k in 0..few { 0 <= places[k] < few and (places[k] < count) == (k < count) }
  require every j in 0..few {
    every i in 0..j { places[i] != places[j] }
  }

  claim is_permutation(placed(askers, places)[..count], askers[..count])

  spec line = placed(askers, places)
  prove every x: Asker { line[..count].count_of(x) == count_among(line, count, x) } by {
    cases count
  }

  prove every x: Asker { askers[..count].count_of(x) == count_among(askers, count, x) } by {
    cases count
  }

  prove every x: Asker { count_among(line, count, x) == count_among(askers, count, x) }
}

spec fn count_among(askers: [Asker], count: Int, x: Asker) -> Int {
  require askers.size == few

  Int(count > 0 and askers[0] == x)
    + Int(count > 1 and askers[1] == x)
    + Int(count > 2 and askers[2] == x)
    + Int(count > 3 and askers[3] == x)
}
