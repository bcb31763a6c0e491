type Extras = Int where -2 <= it <= 5
type Guarantee = Int where 0 <= it <= 2

test "the richest donor is the one that a search finds" (
  services: List<(Guarantee, Extras)>,
  least: Extras,
) {
  all = List.filled_by(services.size, service => {
    (guarantee, extras) = services[service]
    Donor { service, guarantee, extras, since: -service }
  })

  var donors = Donors.new(all.size), model = all.filter(donor => donor.extras >= least)
  donors.rank(least, service => all[service])
  expect (donors.richest() is none) == model.is_empty()
  for now in 1..=3 * model.size {
    model.sort_by(donor => (-donor.extras, donor.guarantee + donor.extras <= 1, donor.since))
    expect donors.richest() == model[0]
    donors.charge_richest(now)
    model[0].extras -= 1
    model[0].since = now
  }
}
