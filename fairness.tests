type Surplus = Int where -2 <= it <= 2

test "a line is served by surplus, and then by last turn" (rounds: List<List<(Surplus, u8)>>) {
  var line = Line.new(rounds.map(round => round.size).max() else 0)
  for round in rounds {
    askers = List.filled_by(round.size, service => {
      (surplus, turn) = round[service]
      Asker { service, surplus, last_turn: (Int(turn) - 128) * round.size + service }
    })

    for at, asker in askers { line.put(at, asker) }
    line.sort(askers.size)
    expected = askers.sorted_by(asker => (asker.surplus, asker.last_turn))
    expect line.services[..askers.size] == expected.map(asker => asker.service)
  }
}
