// Doubly linked lists over a fixed set of numbered items, each of which is in at most one list.
// Every operation takes constant time and allocates nothing.

type Link { previous: Size, next: Size }

// Each list is a ring through a head of its own. The items' links come first, and then the heads.
// An item that's in no list links to itself, so removing one never needs a branch.
pub type Chains { links: List<Link>, items: Size }

// Makes `lists` empty lists.
pub fn Chains.new(items: Size, lists: Size) -> Chains {
  Chains { links: List.filled_by(items + lists, at => Link { previous: at, next: at }), items }
}

// Returns the item that has been in a list for the longest.
pub fn Chains.oldest(self, list: Size) -> Size? { @item_at(@links[@items + list].next) }

pub fn Chains.newest(self, list: Size) -> Size? { @item_at(@links[@items + list].previous) }

fn Chains.item_at(self, at: Size) -> Size? {
  if at < @items { at } else { none }
}

// Takes an item out of its list, if it's in one.
pub fn Chains.remove(edit self, item: Size) {
  require item < @items

  link = @links[item]
  @links[link.previous].next = link.next
  @links[link.next].previous = link.previous
  @links[item] = Link { previous: item, next: item }
}

// Makes an item the newest of a list, wherever it was before.
pub fn Chains.move_to(edit self, list: Size, item: Size) {
  @remove(item)
  head = @items + list
  previous = @links[head].previous
  @links[item] = Link { previous, next: head }
  @links[previous].next = item
  @links[head].previous = item
}
