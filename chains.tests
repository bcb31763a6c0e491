type Item = Int where 0 <= it < 5
type ListNumber = Int where 0 <= it < 3
type Step = move_to(ListNumber, Item) | remove(Item)

fn as_item(found: Size) -> Size? {
  if found < 5 { found } else { none }
}

test "chains agree with plain lists" (steps: List<Step>) {
  var chains = Chains.new(5, 3), model = List.filled(3, List<Size>()), removed = Set<Int>()
  for step in steps {
    match step {
      :move_to(list, item) => {
        if removed.swap_remove(item) { chains.add(list, item) } else { chains.move_to(list, item) }
        for edit items in model { items.retain(other => other != item) }
        model[list].push(item)
      }
      :remove(item) => {
        if not removed.has(item) { chains.remove(item) }
        removed.add(item)
        for edit items in model { items.retain(other => other != item) }
      }
    }

    for list, items in model {
      expect as_item(chains.oldest(list)) == items.first()
      expect as_item(chains.newest(list)) == items.last()
      for at, item in items { expect as_item(chains.after(item)) == items.get(at + 1) }
      for at, item in items { expect as_item(chains.before(item)) == items.get(at - 1) }
    }
  }
}
