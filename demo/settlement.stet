// Agents need 17 of a server's 16 cores, and settlement reports still have to finish.
import corelend { Service, Terms }
import corelend/simulation { Server, Setup }
import corelend/traffic { Flow, Traffic }

fn run_a_second(edit server: Server) {
  start = server.now
  agents = Flow { queue: 0, per_second: 170_000.0, mean_work: 100us }
  for arrival in Traffic.new([agents], seed: 1, until: 1s) {
    server.run_until(start + arrival.at)
    server.submit(arrival.queue, arrival.work)
  }

  server.run_until(start + 1s)
  (cores, reports) = (server.terms().background_guarantee, server.results().reports)
  Console.print("{server.now}: {reports.finished} reports so far, now guaranteed {cores} cores")
}

fn main() {
  setup = Setup { cores: 16, services: [Service { guarantee: 12 }] }
  var server = Server.new(setup, background_guarantee: 2)
  for _ in 0..1000 { server.submit_report(20ms) }
  run_a_second(edit server)

  // In the evening, reports get half of the machine.
  server.set_terms(Terms {
    services: [Service { guarantee: 4, limit: 8 }],
    background_guarantee: 8,
  })

  run_a_second(edit server)
}
