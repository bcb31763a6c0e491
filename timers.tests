type Count = Int where 1 <= it <= 9
type Due = Int where 0 <= it < 4

test "the earliest timer is the one that a search finds" (count: Count, steps: List<(u8, Due?)>) {
  var timers = Timers.new(count), model = List.filled(count, unset)
  for (pick, due) in steps {
    core = Int(pick) % count
    model[core] = due else unset
    timers.set(core, model[core])
    earliest = timers.earliest()
    expect earliest.due == model.min()
    expect earliest.due == unset or earliest.core == model.find(earliest.due)
  }
}

expect Timers.new(0).earliest().due == unset
