// One second on a mobile money server with 16 cores. Agents' requests come in bursts, customers
// check their balances steadily, and reports use whatever is left.
import corelend { Service }
import unicode
import corelend/simulation { Results, Server, Setup, Tally }
import corelend/traffic { Bursts, Flow, Traffic }

const cash_in = 0
const cash_out = 1
const balance_checks = 2

const server_setup = Setup {
  cores: 16,
  services: [Service { guarantee: 12, queues: 2 }, Service { guarantee: 2 }],
}

// Agents need about one core, and about ten for 2ms in every 20ms.
const rush = Bursts { first: 10ms, period: 20ms, length: 2ms }

const flows = [
  Flow { queue: cash_in, per_second: 20_000.0, mean_work: 20us },
  Flow { queue: cash_out, per_second: 20_000.0, mean_work: 30us },
  Flow { queue: cash_out, per_second: 300_000.0, mean_work: 30us, bursts: rush },
  Flow { queue: balance_checks, per_second: 50_000.0, mean_work: 10us },
]

fn run(setup: Setup) -> Results {
  var server = Server.new(setup)
  for _ in 0..1000 { server.submit_report(20ms) }  // That's more than it can do in a second.
  for arrival in Traffic.new(flows, seed: 1, until: 1s) {
    server.run_until(arrival.at)
    server.submit(arrival.queue, arrival.work)
  }

  server.run_until(1s)
  server.results()
}

fn delay(tally: Tally, percent: F64) -> Text {
  tally.delays.percentile(percent).map(found => "{found.micros()}us") else "-"
}

fn row(name: Str, results: Results) -> List<Text> {
  agents = results.services[0]
  [
    name,
    delay(agents, 50.0),
    delay(agents, 99.0),
    delay(agents, 99.9),
    delay(results.services[1], 99.0),
    "{results.services.sum(tally => tally.unfinished)}",
    results.reports_per_second().map(rate => rate.to_fixed(0)) else "-",
  ]
}

fn main() {
  rows: List<List<Text>> = [
    ["delays", "agent p50", "p99", "p99.9", "balance p99", "unfinished", "reports/s"],
    row("look every 5us", run(server_setup)),
    row("look every 100us", run(Setup { ..server_setup, look_every: 100us })),
    row("look every 1ms", run(Setup { ..server_setup, look_every: 1ms })),
    row("reserved cores", run(Setup { ..server_setup, keeps_guarantees: true })),
  ]

  alignments = [unicode.Align.left] + List.filled(6, unicode.Align.right)
  Console.print(unicode.format_table(rows, alignments).trim_end())
}
