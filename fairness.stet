// Who goes first, and who may lose a core, when there aren't enough for everyone.
//
// Both go by a service's surplus, which is its cores less its guarantee. That's negative while the
// service is below its guarantee, and counts its extra cores when it's above.

part proofs/fairness

// A congested service that could use another core.
pub data Asker {
  service: Size = 0,
  surplus: Int = 0,
  last_turn: Int = 0,  // Grows with the time of its last grant, and differs from every other's.
}

pub inline fn goes_before(a: Asker, b: Asker) -> Bool {
  // Nobody is served an extra core ahead of a service that's below its guarantee.
  claim if a.surplus < 0 <= b.surplus { result }
  claim if b.surplus < 0 <= a.surplus { not result }

  claim result == is_ahead(a, b)

  // This compares surpluses and then last turns, so that equals take turns, but has no branch.
  a.surplus - Int(a.last_turn < b.last_turn) < b.surplus
}

// Most looks have very few askers. Up to this many are put in order without a branch.
const few = 4

// Up to this many are put in order by insertion alone.
const short_line = 16

// The services that are asking for a core at one look. It has room for all of them from the start,
// and for some padding, so that a look never allocates.
pub type Line {
  pub readonly askers: List<Asker>,
  scratch: List<Asker>,
  pub readonly services: List<Size>,  // After a sort, the askers in order.
  pub readonly served: ProofOnly<List<Asker>> = proof_only([]),  // The same, in full.
}
  claim @services.size == @askers.size
  claim every method { @askers.size == old @askers.size }

pub fn Line.new(service_count: Size) -> Line {
  Line {
    askers: List.filled(service_count + few, Asker {}),
    scratch: List.filled(service_count / 2, Asker {}),
    services: List.filled(service_count + few, 0),
  }
}

pub inline fn Line.put(edit self, at: Size, asker: Asker) {
  claim @askers == (old @askers).with_item_at(at, asker)

  @askers[at] = asker
}

// Puts the first `count` askers in the order that they're to be served.
pub inline fn Line.sort(edit self, count: Size) {
  proved require count <= @askers.size
    and every asker in @askers[..count] { asker.surplus < Int.max_value() }

  claim @has_sorted((old @askers)[..count])

  @served = proof_only([])
  if count == 0 { return }
  if count > few { return @sort_many(count) }

  // The line is padded with askers that go last. Each one's place is how many go before it.
  edit padding = @askers[count..count + few]
  for k in 0..few { padding[k].surplus = Int.max_value() }
  askers = @askers[..few]
  (a, b, c, d) = (askers[0], askers[1], askers[2], askers[3])
  (ba, ca, da) = (Int(goes_before(b, a)), Int(goes_before(c, a)), Int(goes_before(d, a)))
  (cb, db, dc) = (Int(goes_before(c, b)), Int(goes_before(d, b)), Int(goes_before(d, c)))
  places = [ba + ca + da, 1 - ba + cb + db, 2 - ca - cb + dc, 3 - da - db - dc]
  edit services = @services[..few]
  for k in 0..few { services[places[k]] = askers[k].service }

  prove askers[..count] == (old @askers)[..count]
  proof placing_keeps_all(askers, places, count)
  @served = proof_only(placed(askers, places)[..count])
}

fn Line.sort_many(edit self, count: Size) {
  proved require 0 < count <= @askers.size

  claim @has_sorted((old @askers)[..count])

  merge_sort(edit @askers[..count], edit @scratch)
  @served = proof_only(@askers[..count])
  for place in 0..count { @services[place] = @askers[place].service }
}

// The library's only sort that never allocates has no claim that it puts anything in order.
// allow(deep-input): Each call halves the line.
fn merge_sort(edit askers: [Asker], edit scratch: [Asker]) {
  proved require askers.size > 0

  claim is_permutation(askers, old askers) and is_in_order(askers)
  claim terminates

  if askers.size <= short_line { return insertion_sort(edit askers) }
  half = askers.size / 2
  merge_sort(edit askers[..half], edit scratch)
  merge_sort(edit askers[half..], edit scratch)
  if goes_before(askers[half], askers[half - 1]) {
    edit first_half = scratch[..half]
    for k in 0..half { first_half[k] = askers[k] }
    prove first_half + askers[half..] == askers
    merge(first_half, edit askers)
  }
}

// Merges `first` with the askers after the room that's been left for it.
inline fn merge(first: [Asker], edit askers: [Asker]) {
  proved require first.size <= askers.size
    and is_in_order(first)
    and is_in_order(askers[first.size..])

  claim is_permutation(askers, first + (old askers)[first.size..]) and is_in_order(askers)

  var left = 0, right = first.size
  while left < first.size and right < askers.size {
    spec done = left + right - first.size

    invariant every k in right..askers.size { askers[k] == (old askers)[k] }
    invariant is_permutation(askers[..done], first[..left] + (old askers)[first.size..right])
    invariant is_in_order(askers[..done])
    invariant every k in 0..done {
      (left == first.size or not is_ahead(first[left], askers[k]))
        and (right == askers.size or not is_ahead(askers[right], askers[k]))
    }

    // Which of the two goes first is too hard to predict for a branch.
    fronts = [first[left], askers[right]]
    side = Int(goes_before(fronts[1], fronts[0]))
    askers[left + right - first.size] = fronts[side]
    (left, right) = (left + 1 - side, right + side)
  }

  spec merged = askers[..left + right - first.size]
  edit rest = askers[left + right - first.size..right]
  for k in 0..rest.size { rest[k] = first[left + k] }

  prove askers == merged + first[left..] + (old askers)[right..]
  prove (old askers)[first.size..] == (old askers)[first.size..right] + (old askers)[right..]
}

inline fn insertion_sort(edit askers: [Asker]) {
  proved require askers.size > 0

  claim is_permutation(askers, old askers) and is_in_order(askers)

  for next in 1..askers.size {
    invariant is_permutation(askers, old askers) and is_in_order(askers[..next])

    asker = askers[next]
    if not goes_before(asker, askers[next - 1]) { continue }
    spec before = askers
    var at = next
    while at > 0 and goes_before(asker, askers[at - 1]) {
      invariant 0 <= at <= next and is_permutation(askers.with_item_at(at, asker), before)

      invariant every k in at..next { not is_ahead(before[k], asker) }

      askers[at] = askers[at - 1]
      at -= 1
    }

    askers[at] = asker
  }
}

// Whether a congested service may take a core from another service, if none is spare.
pub fn may_take(asker_surplus: Int, donor_surplus: Int) -> Bool {
  // A guaranteed core is never taken.
  claim if result { donor_surplus > 0 }

  // An extra core always gives way to a guarantee.
  claim if asker_surplus < 0 < donor_surplus { result }

  // The donor isn't left behind the asker, so the two can't pass a core back and forth.
  claim if result { donor_surplus - 1 >= asker_surplus + 1 }

  donor_surplus > 0 and asker_surplus < donor_surplus - 1
}

// The claims above are written in these terms.

// Whether the line has just those askers, and has them in order.
pub spec fn Line.has_sorted(self, askers: [Asker]) -> Bool {
  is_permutation(@served, askers)
    and is_in_order(@served)
    and @served.size <= @services.size
    and every place, asker in @served { @services[place] == asker.service }
}

pub spec fn is_in_order(askers: [Asker]) -> Bool {
  every j in 0..askers.size {
    every i in 0..j { not is_ahead(askers[j], askers[i]) }
  }
}

pub spec fn is_ahead(a: Asker, b: Asker) -> Bool {
  a.surplus < b.surplus or (a.surplus == b.surplus and a.last_turn < b.last_turn)
}
