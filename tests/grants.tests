// Collects the grants that an Allocator passes to its callbacks.
import corelend { Allocator, Counters, Grant, Terms }

pub fn grants_of_look(edit allocator: Allocator, counters: [Counters]) -> List<Grant> {
  var grants = List<Grant>()
  allocator.look(counters, grant => grants.push(grant))
  grants
}

pub fn grants_of_change(edit allocator: Allocator, terms: Terms) -> List<Grant> {
  var grants = List<Grant>()
  allocator.set_terms(terms, grant => grants.push(grant))
  grants
}
