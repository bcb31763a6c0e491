// Draws the setups and terms for random histories.
import corelend { Service, Terms }
import random
import corelend/simulation { Setup }

// Takes each service's number of queues. Half of all terms have no guarantee for background work.
pub fn random_terms(edit rng: random.Rng, core_count: Size, queue_counts: [Size]) -> Terms {
  background_guarantee = if rng.below(2) == 0 { 0 } else { rng.below(core_count + 1) }
  var services = List<Service>(), unpromised = core_count - background_guarantee
  for queues in queue_counts {
    guarantee = rng.below(min(unpromised, 2 * core_count / queue_counts.size + 1) + 1)
    unpromised -= guarantee
    limit: Size? = if rng.below(4) == 0 { guarantee + rng.below(3) } else { none }
    services.push(Service { guarantee, limit, queues })
  }

  Terms { services, background_guarantee }
}

// A small server, with at least one unpromised core.
pub fn random_setup(edit rng: random.Rng) -> Setup {
  services = List.filled_by(1 + rng.below(3), _ => {
    Service { guarantee: rng.below(2), queues: 1 + rng.below(2) }
  })

  Setup {
    cores: services.sum(service => service.guarantee) + 1 + rng.below(3),
    services,
    look_every: (1 + rng.below(6)) * 1us,
    switch_cost: (1 + rng.below(4)) * 1us,  // The stepping server can't do anything in no time.
    cold_cost: rng.below(8) * 1us,
    keeps_guarantees: rng.below(4) == 0,
  }
}
