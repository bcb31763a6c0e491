import random

test "waiting cores come and go as they would from plain lists" (seed: Int) {
  var rng = random.new(seed), tenant_count = 1 + rng.below(1 << rng.below(9))
  var waiting = Waiting.new(8, tenant_count), model = List.filled(tenant_count, List<Size>())
  var has_refused = List.filled(tenant_count, false)
  for _ in 0..60 {
    (tenant, core) = (rng.below(tenant_count), rng.below(8))
    if rng.below(4) == 0 {
      expect waiting.take_newest(tenant) == model[tenant].pop()
    } else if rng.below(6) == 0 and model.find_where(cores => cores.has(core)) is some(owner) {
      waiting.remove(owner, core)
      model[owner].retain(other => other != core)
    } else if rng.below(6) == 0 {
      owner = model.find_where(cores => cores.has(core)) else tenant
      waiting.forget_refusal(owner)
      has_refused[owner] = false
    } else if not model.any(cores => cores.has(core)) {
      waiting.add(tenant, core)
      model[tenant].push(core)
      has_refused[tenant] = false
    } else {
      // Each tenant gives up cores until it comes to this one.
      var offers = List<(Size, Size)>(), expected = List<(Size, Size)>()
      waiting.offer((owner, offered) => {
        offers.push((owner, offered))
        offered != core
      })

      for owner, edit cores in model {
        while not has_refused[owner] and not cores.is_empty() {
          expected.push((owner, cores[0]))
          if cores[0] == core { has_refused[owner] = true } else { _ = cores.remove(0) }
        }
      }

      expect offers == expected
    }
  }
}
