// Random requests for a simulated server. They're made one at a time, so a long run takes no more
// memory than a short one, and the same seed always gives the same ones.

pub module

import random
import ./simulation { Interval, Span }

pub type Rate = F64 where it.is_finite() and it >= 0.0

// A flow's first burst starts at `first`, and another starts every `period` after that.
pub data Bursts { first: Span = 0s, period: Interval, length: Interval } where length <= period

// Requests that arrive independently of each other, and need an exponentially distributed amount of
// work. Several flows may feed one queue, such as a steady one and one with bursts.
pub data Flow {
  queue: Size,
  per_second: Rate,
  mean_work: Span,
  bursts: Bursts? = none,  // If it has bursts, it's silent between them.
}

pub data Arrival { at: Duration, queue: Size, work: Span }

// Each flow has its own random numbers, so adding one at the end doesn't change the others.
type Source { flow: Flow, rng: random.Rng, active_micros: F64 = 0.0 }
type Upcoming { micros: Int, source: Size }

// An iterator over the arrivals of several flows, in order of time.
pub type Traffic { sources: List<Source>, upcoming: Heap<Upcoming>, until: Duration }

// Every arrival is before `until`.
pub fn Traffic.new(flows: [Flow], seed: Int, until: Duration) -> Traffic {
  sources =
    List.filled_by(flows.size, at => Source { flow: flows[at], rng: random.stream(seed, at) })
  var traffic = Traffic { sources, upcoming: Heap(), until }
  for source in 0..flows.size { traffic.schedule(source) }
  traffic
}

pub Traffic is Iterator {
  fn next(edit self) -> Arrival? {
    upcoming = try @upcoming.pop(is_sooner)
    @schedule(upcoming.source)
    edit source = @sources[upcoming.source]
    seconds = exponential(edit source.rng) * source.flow.mean_work.float_seconds()

    // A draw can only be too long for a Duration if the mean is centuries.
    work = Duration.from_float_seconds(seconds) else panic("a request's work fits in a Duration")
    Arrival { at: upcoming.micros * 1us, queue: source.flow.queue, work }
  }
}

fn Traffic.schedule(edit self, source: Size) {
  if @sources[source].next_time(@until) is some(micros) {
    @upcoming.push(Upcoming { micros, source }, is_sooner)
  }
}

// Returns the microsecond of the flow's next arrival, if that's before `until`.
fn Source.next_time(edit self, until: Duration) -> Int? {
  if @flow.per_second == 0.0 { return none }
  @active_micros += exponential(edit @rng) * 1e6 / @flow.per_second
  active = try @active_micros.floor().to_int()  // If it's too large, it's after `until` too.
  var micros = i128(active)
  if @flow.bursts is some(bursts) {
    length = bursts.length.micros()
    micros =
      i128(active / length) * bursts.period.micros() + bursts.first.micros() + active % length
  }

  if micros < until.micros() { Int(micros) } else { none }
}

// Its mean is 1.
fn exponential(edit rng: random.Rng) -> F64 { -(1.0 - rng.float()).ln() }

fn is_sooner(a: Upcoming, b: Upcoming) -> Bool { (a.micros, a.source) < (b.micros, b.source) }
