type Extras = Int where -2 <= it <= 5

test "the richest donor is the one that a search finds" (extras: List<Extras>, least: Extras) {
  all = List.filled_by(extras.size, service => {
    Donor { service, extras: extras[service], since: -service }
  })

  var donors = Donors.new(all.size), model = all.filter(donor => donor.extras >= least)
  donors.rank(least, service => all[service])
  expect (donors.richest() is none) == model.is_empty()
  for now in 1..=3 * model.size {
    model.sort_by(donor => (-donor.extras, donor.since))
    expect donors.richest() == model[0]
    donors.charge_richest(now)
    model[0].extras -= 1
    model[0].since = now
  }
}
