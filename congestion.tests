import random

fn Watch.congested(edit self, totals: [(u64, u64)]) -> List<Int> {
  var services = List<Int>()
  @look(totals.map(((added, taken)) => Counters { added, taken }), found => services.push(found))
  services
}

test "an item is a sign of congestion only at the second look that sees it" {
  var watch = Watch.new([1])
  expect watch.congested([(1, 0)]) == []
  expect watch.congested([(1, 0)]) == [0]
  expect watch.congested([(1, 1)]) == []
}

test "a long queue that turns over between looks isn't congested" {
  var watch = Watch.new([1])
  expect watch.congested([(500, 0)]) == []
  expect watch.congested([(1000, 500)]) == []
  expect watch.congested([(1000, 999)]) == [0]
}

test "a service is reported once, however many of its queues are congested" {
  var watch = Watch.new([2, 0, 2])
  expect watch.congested([(1, 0), (1, 0), (1, 0), (1, 0)]) == []
  expect watch.congested([(1, 0), (1, 0), (1, 1), (1, 0)]) == [0, 2]
}

type Queue = Int where 0 <= it < 3
type Step = add(Queue) | remove(Queue) | look

test "the counters tell the same story as the items themselves" (steps: List<Step>) {
  owners = [0, 0, 1]
  var watch = Watch.new([2, 1]), totals = List.filled(3, (u64(0), u64(0)))
  var items = List.filled(3, List<Int>()), seen = List<Int>()
  for item, step in steps {
    match step {
      :add(queue) => {
        items[queue].push(item)
        totals[queue].0 += 1
      }
      :remove(queue) => if not items[queue].is_empty() {
        _ = items[queue].remove(0)
        totals[queue].1 += 1
      }
      :look => {
        var expected = List<Int>()
        for queue, waiting in items {
          if waiting.any(each => seen.has(each)) { expected.push_unique(owners[queue]) }
        }

        expect watch.congested(totals) == expected
        seen = items.flat_map(waiting => waiting)
      }
    }
  }
}

test "rows of any size find what a queue-by-queue search does, at any totals" (seed: Int) {
  var rng = random.new(seed), owners = List<Int>()
  queue_counts = List<Size>.filled_by(rng.below(30), _ => rng.below(1 << rng.below(6)))
  for service, count in queue_counts { owners.grow_by(count, service) }

  var watch = Watch.new(queue_counts), before = List.filled(owners.size, u64(0))
  for _ in 0..4 {
    rarity = 1 + rng.below(40)
    totals =
      before.map(then => (rng.next(), if rng.below(rarity) == 0 { rng.next() } else { then }))
    var expected = List<Int>()
    for queue, (_, taken) in totals {
      if taken < before[queue] { expected.push_unique(owners[queue]) }
    }

    expect watch.congested(totals) == expected
    before = totals.map(((added, _)) => added)
  }
}
