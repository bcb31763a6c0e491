type Item = Int where 0 <= it < 5
type ListNumber = Int where 0 <= it < 3
type Step = move_to(ListNumber, Item) | remove(Item)

test "chains agree with plain lists" (steps: List<Step>) {
  var chains = Chains.new(5, 3), model = List.filled(3, List<Size>())
  for step in steps {
    match step {
      :move_to(list, item) => {
        chains.move_to(list, item)
        for edit items in model { items.retain(other => other != item) }
        model[list].push(item)
      }
      :remove(item) => {
        chains.remove(item)
        for edit items in model { items.retain(other => other != item) }
      }
    }

    for list, items in model {
      expect chains.oldest(list) == items.first() and chains.newest(list) == items.last()
    }
  }
}
