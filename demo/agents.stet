// One second on 8 cores, where agents' requests come in bursts and reports use the time between.
import corelend { Service }
import corelend/simulation { Server, Setup }
import corelend/traffic { Bursts, Flow, Traffic }

fn main() {
  var server = Server.new(Setup { cores: 8, services: [Service { guarantee: 4 }] })
  for _ in 0..1000 { server.submit_report(10ms) }

  bursts = Bursts { period: 10ms, length: 1ms }
  agents = Flow { queue: 0, per_second: 200_000.0, mean_work: 20us, bursts }
  for arrival in Traffic.new([agents], seed: 1, until: 1s) {
    server.run_until(arrival.at)
    server.submit(arrival.queue, arrival.work)
  }

  server.run_until(1s)
  results = server.results()
  if results.services[0].delays.percentile(99.0) is some(delay) {
    Console.print("p99 delay {delay.micros()}us, {results.reports.finished} reports")
  }
}
