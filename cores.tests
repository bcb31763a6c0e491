test "a core stays warm through background work, until another service gets it" {
  var cores = Cores.new(3, 2)
  for core in [0, 1] { cores.hand_over(core, :service(0)) }
  expect cores.warmest(0) is none
  for core in [1, 0] { cores.hand_over(core, :idle) }
  cores.hand_over(0, :background)
  expect cores.warmest(0) == 0
  cores.hand_over(0, :service(1))
  expect cores.warmest(0) == 1 and cores.warmest(1) is none
}

type Core = Int where 0 <= it < 4
type Choice = Int where 0 <= it < 4

const all_owners: List<Owner> = [:idle, :background, :service(0), :service(1)]

test "the counts and lists agree with who owns each core" (moves: List<(Core, Choice)>) {
  var cores = Cores.new(4, 2)
  for (core, choice) in moves {
    cores.hand_over(core, all_owners[choice])
    expect cores.newest(all_owners[choice]) == core
    for owner in all_owners {
      expect cores.count(owner) == cores.owners.count(each => each == owner)
      expect match cores.oldest(owner) {
        some(oldest) => cores.owners[oldest] == owner
        none => cores.count(owner) == 0
      }
    }
  }
}
