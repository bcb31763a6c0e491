// Counts what happens to one tenant's tasks, as cheaply as it can, and works out a Tally from that
// when it's asked. Times are in microseconds.
import ./delays { Delays }
import ./micros { Micros, end_of_time }

// What has happened to one service's requests, or to the reports.
pub data Tally {
  finished: Int = 0,
  unfinished: Int = 0,
  delays: Delays = Delays.new(),  // For each finished one, the time that it spent without a core.
  work_done: Duration = 0s,       // On all cores together, including work on unfinished ones.
  grants: Int = 0,
  warm_grants: Int = 0,
  interruptions: Int = 0,
}

// A delay below this only has to be counted.
const short_limit = 64

pub type Ledger {
  pub readonly finished: Int = 0,
  work_done: Micros = 0,
  grants: Int = 0,
  warm_grants: Int = 0,
  interruptions: Int = 0,
  short_delays: [Int; short_limit] = [0; short_limit],
  long_delays: Delays = Delays.new(),
}

pub fn Ledger.new() -> Ledger { Ledger {} }

pub inline fn Ledger.record_grant(edit self, is_warm: Bool) {
  @grants += 1
  @warm_grants += Int(is_warm)
}

// Here and below, `worked` is how long the task has run since it last got a core.
pub inline fn Ledger.record_interruption(edit self, worked: Micros) {
  @add_work(worked)
  @interruptions += 1
}

// Records nothing unless `did_finish`, which is too hard to predict for a branch.
pub inline fn Ledger.record_finish(edit self, did_finish: Bool, worked: Micros, delay: Int) {
  count = Int(did_finish)
  @finished += count
  @add_work(worked * count)
  index = delay & -count
  if 0 <= index < short_limit { @short_delays[index] += count } else { @record_long(delay) }
}

// Like any sum of Durations, this stops at the longest one.
inline fn Ledger.add_work(edit self, worked: Micros) {
  @work_done = min(@work_done + worked, end_of_time)
}

fn Ledger.record_long(edit self, delay: Int) { @long_delays.record(delay * 1us) }

pub fn Ledger.tally(self, unfinished: Int) -> Tally {
  var delays = @long_delays
  delays.record_short(@short_delays)
  Tally {
    finished: @finished,
    unfinished,
    delays,
    work_done: @work_done * 1us,
    grants: @grants,
    warm_grants: @warm_grants,
    interruptions: @interruptions,
  }
}
