import random

type Surplus = Int where -2 <= it <= 2

test "a line is served by surplus, and then by last turn" (rounds: List<List<(Surplus, u8)>>) {
  var line = Line.new(rounds.map(round => round.size).max() else 0)
  for round in rounds {
    askers = List.filled_by(round.size, service => {
      (surplus, turn) = round[service]
      Asker { service, surplus, last_turn: (Int(turn) - 128) * round.size + service }
    })

    for at, asker in askers { line.put(at, asker) }
    line.sort(askers.size)
    expected = askers.sorted_by(asker => (asker.surplus, asker.last_turn))
    expect line.services[..askers.size] == expected.map(asker => asker.service)
  }
}

test "a line that's long enough to be merged is served by surplus, and then by last turn" (
  seed: Int,
) {
  var rng = random.new(seed), turns = List.filled_by(short_line + rng.below(200), turn => turn)
  rng.shuffle(edit turns)
  askers = List.filled_by(turns.size, service => {
    Asker { service, surplus: rng.below(3) - 1, last_turn: turns[service] }
  })

  var line = Line.new(askers.size)
  for at, asker in askers { line.put(at, asker) }
  line.sort(askers.size)
  expected = askers.sorted_by(asker => (asker.surplus, asker.last_turn))
  expect line.services[..askers.size] == expected.map(asker => asker.service)
}
