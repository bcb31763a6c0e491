// Doubly linked lists over a fixed set of numbered items, each of which is in at most one list.
// Every operation takes constant time, allocates nothing and has no branch to mispredict.

type Link { previous: Size, next: Size }

// Where an item or a head is, for proofs. Ranks rise along a list, from 0 at its head.
pub spec data Place { list: Int = no_list, rank: Int = 0 }

pub const no_list = -1

// Each list is a ring through a head of its own. The items' links come first, and then the heads.
// So a search that finds no item returns a head, which is a number that's too large for one. That
// lets a caller choose between two answers without a branch, as an optional wouldn't.
pub type Chains {
  links: List<Link>,
  pub readonly items: Size,
  pub readonly places: ProofOnly<List<Place>>,
}
  claim @items <= @links.size == @places.size
  claim every at, place in @places {
    if at >= @items {
      place.list == at - @items and place.rank == 0
    } else {
      place.list == no_list or (0 <= place.list < @list_count() and place.rank > 0)
    }
  }
  claim every at, place in @places { place.list == no_list or @is_linked(at) }

  // A link never skips an item.
  claim every at, place in @places {
    every item in 0..@items {
      if item != at
          and place.list != no_list
          and @places[item].list == place.list
          and @places[item].rank >= place.rank {
        @links[at].next < @items and @places[@links[at].next].rank <= @places[item].rank
      }
    }
  }
  claim every method { @items == old @items and @places.size == old @places.size }

// Makes `lists` empty lists. Each item starts by linking to itself.
pub fn Chains.new(items: Size, lists: Size) -> Chains {
  claim result.items == items and result.list_count() == lists
  claim every item in 0..items {
    result.places[item].list == no_list and result.can_remove(item)
  }

  Chains {
    links: List.filled_by(items + lists, at => Link { previous: at, next: at }),
    items,
    places: proof_only(
      range_list(0, items + lists).map(at => Place { list: max(at - items, no_list) })
    ),
  }
}

// Returns the item that has been in a list for the longest.
pub inline fn Chains.oldest(self, list: Int) -> Size {
  proved require 0 <= list < @list_count()

  claim @follows(result, @items + list)

  @links[@items + list].next
}

pub inline fn Chains.newest(self, list: Int) -> Size {
  proved require 0 <= list < @list_count()

  claim if result < @items { @places[result].list == list }
  claim every item in 0..@items {
    if @places[item].list == list {
      result < @items and @places[item].rank <= @places[result].rank
    }
  }

  @links[@items + list].previous
}

// Returns the item that joined this one's list next.
pub inline fn Chains.after(self, item: Size) -> Size {
  proved require item < @items and @places[item].list != no_list

  claim @follows(result, item)

  @links[item].next
}

// Returns the item that joined this one's list just before it.
pub inline fn Chains.before(self, item: Size) -> Size {
  proved require item < @items and @places[item].list != no_list

  claim if result < @items {
    @places[result].list == @places[item].list and @places[result].rank < @places[item].rank
  }

  claim every other in 0..@items {
    if other != item
        and @places[other].list == @places[item].list
        and @places[other].rank <= @places[item].rank {
      result < @items and @places[other].rank <= @places[result].rank
    }
  }

  @links[item].previous
}

// Takes an item out of its list. It then has to be added to one before it's removed or moved again.
pub inline fn Chains.remove(edit self, item: Size) {
  proved require @can_remove(item)

  claim @places[item].list == no_list and @same_others(old self, except: item)

  link = @links[item]
  @links[link.previous].next = link.next
  @links[link.next].previous = link.previous
  @places = proof_only(@places.with_item_at(item, Place {}))
}

// Makes an item that's in no list the newest of one.
pub inline fn Chains.add(edit self, list: Int, item: Size) {
  proved require 0 <= list < @list_count() and item < @items and @places[item].list == no_list

  claim @is_newest(list, item) and @same_others(old self, except: item)

  head = @items + list
  previous = @links[head].previous
  @links[item] = Link { previous, next: head }
  @links[previous].next = item
  @links[head].previous = item
  @places = proof_only(@places.with_item_at(item, Place { list, rank: @places[previous].rank + 1 }))
}

// Makes an item the newest of a list, wherever it was before.
pub inline fn Chains.move_to(edit self, list: Int, item: Size) {
  proved require 0 <= list < @list_count() and @can_remove(item)

  claim @is_newest(list, item) and @same_others(old self, except: item)

  @remove(item)
  @add(list, item)
}

// The claims above are written in these terms.

pub spec fn Chains.list_count(self) -> Int { @places.size - @items }

// Whether an item is in a list, or has never been in one.
pub spec fn Chains.can_remove(self, item: Int) -> Bool {
  0 <= item < @items
    and (@places[item].list != no_list or @links[item].next == @links[item].previous == item)
}

pub spec fn Chains.is_newest(self, list: Int, item: Int) -> Bool {
  require 0 <= item < @items

  @places[item].list == list and every other in 0..@items {
    if other != item and @places[other].list == list { @places[other].rank < @places[item].rank }
  }
}

// Whether `next` is the first item after `at` in its list, or is no item if there's none.
pub spec fn Chains.follows(self, next: Size, at: Int) -> Bool {
  require 0 <= at < @places.size

  place = @places[at]
  (next >= @items or (@places[next].list == place.list and @places[next].rank > place.rank))
    and every item in 0..@items {
      if item != at and @places[item].list == place.list and @places[item].rank >= place.rank {
        next < @items and (item == next or @places[next].rank < @places[item].rank)
      }
    }
}

pub spec fn Chains.same_others(self, before: Chains, except: Int) -> Bool {
  @items == before.items and every item in 0..@items {
    item == except
      or (@places[item] == before.places[item]
        and (@can_remove(item) or not before.can_remove(item)))
  }
}

spec fn Chains.is_linked(self, at: Int) -> Bool {
  Link { previous, next } = @links.get(at) else return false
  previous < @links.size
    and next < @links.size == @places.size
    and @links[previous].next == at
    and @links[next].previous == at
    and @places[previous].list == @places[at].list == @places[next].list
    and (next >= @items or @places[next].rank > @places[at].rank)
}
