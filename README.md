# corelend

A core allocator that lends cores to congested services and returns idle ones to background work.
