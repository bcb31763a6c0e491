// This file is only here for its proofs, and the package's users can't import it.
import ./corelend { Allocator, Counters }

// `look` takes a closure, so what's claimed of it is claimed of a call.
pub fn count_grants(edit allocator: Allocator, counters: [Counters]) -> Int {
  claim never allocates
  claim never frees

  var count = 0
  allocator.look(counters, _ => { count += 1 })
  count
}
