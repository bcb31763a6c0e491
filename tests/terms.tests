// Draws the terms for random histories.
import corelend { Service, Terms }
import random

// Takes each service's number of queues. Half of all terms have no guarantee for background work.
pub fn random_terms(edit rng: random.Rng, core_count: Size, queue_counts: [Size]) -> Terms {
  background_guarantee = if rng.below(2) == 0 { 0 } else { rng.below(core_count + 1) }
  var services = List<Service>(), unpromised = core_count - background_guarantee
  for queues in queue_counts {
    guarantee = rng.below(min(unpromised, 2 * core_count / queue_counts.size + 1) + 1)
    unpromised -= guarantee
    limit: Size? = if rng.below(4) == 0 { guarantee + rng.below(3) } else { none }
    services.push(Service { guarantee, limit, queues })
  }

  Terms { services, background_guarantee }
}
