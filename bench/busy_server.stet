// The services and the traffic of a busy mobile money server, for busy.stet and the tests.
import corelend { Service }
import corelend/traffic { Bursts, Flow }

pub const busy_service = Service { guarantee: 3, queues: 4 }

// The flows of 16 such services. Every queue has a steady one, and the services take turns to have
// a burst in their first queues.
pub fn busy_flows() -> List<Flow> {
  var flows = List<Flow>()
  for queue in 0..16 * busy_service.queues {
    flows.push(Flow { queue, per_second: 8000.0, mean_work: 25us })
  }

  for number in 0..16 {
    bursts = Bursts { first: number * 1250us, period: 20ms, length: 2ms }
    queue = number * busy_service.queues
    flows.push(Flow { queue, per_second: 300_000.0, mean_work: 25us, bursts })
  }

  flows
}
