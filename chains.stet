// Doubly linked lists over a fixed set of numbered items, each of which is in at most one list.
// Every operation takes constant time, allocates nothing and has no branch to mispredict.

type Link { previous: Size, next: Size }

// Each list is a ring through a head of its own. The items' links come first, and then the heads.
// So a search that finds no item returns a head, which is a number that's too large for one. That
// lets a caller choose between two answers without a branch, as an optional wouldn't.
pub type Chains { links: List<Link>, items: Size }

// Makes `lists` empty lists. Each item starts by linking to itself.
pub fn Chains.new(items: Size, lists: Size) -> Chains {
  Chains { links: List.filled_by(items + lists, at => Link { previous: at, next: at }), items }
}

// Returns the item that has been in a list for the longest.
pub inline fn Chains.oldest(self, list: Int) -> Size { @links[@items + list].next }

pub inline fn Chains.newest(self, list: Int) -> Size { @links[@items + list].previous }

// Returns the item that joined this one's list next.
pub inline fn Chains.after(self, item: Size) -> Size { @links[item].next }

// Takes an item out of its list. It then has to be added to one before it's removed or moved again.
pub inline fn Chains.remove(edit self, item: Size) {
  link = @links[item]
  @links[link.previous].next = link.next
  @links[link.next].previous = link.previous
}

// Makes an item that's in no list the newest of one.
pub inline fn Chains.add(edit self, list: Int, item: Size) {
  head = @items + list
  previous = @links[head].previous
  @links[item] = Link { previous, next: head }
  @links[previous].next = item
  @links[head].previous = item
}

// Makes an item the newest of a list, wherever it was before.
pub inline fn Chains.move_to(edit self, list: Int, item: Size) {
  @remove(item)
  @add(list, item)
}
