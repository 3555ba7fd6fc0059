// A set of Ints that threads share, as a sorted linked list with a lock in each node. It's also the
// example of how to build a structure on a pool.
//
// Searches take no locks. A change locks only the nodes whose links it depends on, in list order.

pub module

import ./memory { Memory }
import ./reclaim { Full, Handle, Member, Node, Reader }

// The number of fields that the list's pool must have.
pub const fields = 2

const key_field = 0
const link_field = 1

// A node's flags are in the tag bits of its link, so one compare-and-swap can both lock the node
// and check that it's still in the list, with the same successor.
const locked: u64 = 1
const removed: u64 = 2

// The head is a node with no key. Use a list only with members of the pool that it was made in.
pub type SortedList { head: Handle }

pub fn SortedList.new<M: Memory>(edit member: Member<M>) -> SortedList fails Full {
  SortedList { head: member.allocate([0, 0]) }
}

pub fn SortedList.has<M: Memory>(self, edit member: Member<M>, key: Int) -> Bool {
  member.read(
    (reader, _) => @find(reader, key).node_with(key) is some(node) and not is_removed(node)
  )
}

// Returns false if the key was there already.
pub fn SortedList.insert<M: Memory>(self, edit member: Member<M>, key: Int) -> Bool fails Full {
  // The first try's own span may have been all that held a slot back.
  @try_insert(edit member, key) catch Full {} { @try_insert(edit member, key) }
}

fn SortedList.try_insert<M: Memory>(self, edit member: Member<M>, key: Int) -> Bool {
  member.read(
    (reader, edit inside) => loop {
      place = @find(reader, key)
      if place.node_with(key) is some(node) and not is_removed(node) { return false }

      // If the key's node is being removed, this waits for it to be unlinked, and then fails.
      if not lock_if_linked(place.before, place.link()) { continue }
      fresh = inside.allocate([u64.wrap(key), place.link()]) catch Full {} {
        place.before.set_soon(link_field, place.link())
        fail Full {}
      }

      place.before.set(link_field, fresh.bits)  // This unlocks it too.
      return true
    }
  )
}

// Returns false if the key wasn't there.
pub fn SortedList.remove<M: Memory>(self, edit member: Member<M>, key: Int) -> Bool {
  unlinked = member.read(
    (reader, _) => loop {
      place = @find(reader, key)
      node = try place.node_with(key)
      if not lock_if_linked(place.before, node.handle.bits) { continue }
      place.before.set_soon(link_field, lock_for_removal(node))  // This unlocks it too.
      return some(node.handle)
    }
  )

  member.retire(unlinked else return false) catch _ { panic("only one thread can unlink a node") }
  true
}

// Visits the keys in rising order. `visit` may take as long as it likes, and no change waits for
// it. A key that's inserted or removed meanwhile may or may not be visited.
pub fn SortedList.each<M: Memory, E>(self, edit member: Member<M>, visit: fn(Int) fails E) fails E {
  var latest: Int? = none
  member.read((reader, _) => {
    _ = @walk_until(reader, (key, node) => {
      is_new = not (latest is some(seen) and key <= seen)
      if is_new and not is_removed(node) {
        latest = key
        visit(key)
      }

      false
    })
  })
}

// Two nodes that were neighbors when they were read. At the end of the list, there's no `after`.
type Place<M: Memory> { before: Node<M>, after: Node<M>? }

fn Place.link(self) -> u64 { @after?.handle.bits else 0 }

fn Place.node_with(self, key: Int) -> Node<M>? {
  if @after is some(node) and key_of(node) == key { node } else { none }
}

fn SortedList.find<M: Memory>(self, reader: Reader<M>, key: Int) -> Place<M> {
  from reader

  @walk_until(reader, (found, _) => found >= key)
}

// Returns the place just before the first key and node that pass the test. If it comes to a node
// that was retired meanwhile, it starts over, so it may test a node twice.
fn SortedList.walk_until<M: Memory, E>(
  self,
  reader: Reader<M>,
  is_wanted: fn(Int, Node<M>) -> Bool fails E,
) -> Place<M> fails E {
  from reader

  loop {
    var before = reader.protect(@head) else panic("the list was made in another pool")
    var link = before.get(link_field)
    loop {
      next = Handle.from_link(link) else return Place { before, after: none }
      after = reader.protect(next) else break
      (key, next_link) = after.get_pair(key_field)
      if is_wanted(Int.wrap(key), after) { return Place { before, after } }
      before = after
      link = next_link
    }
  }
}

fn key_of<M: Memory>(node: Node<M>) -> Int { Int.wrap(node.get(key_field)) }

fn is_removed<M: Memory>(node: Node<M>) -> Bool { node.get(link_field) & removed != 0 }

// Locks a node, unless it has been removed or its link is no longer `link`.
fn lock_if_linked<M: Memory>(node: Node<M>, link: u64) -> Bool {
  while not node.compare_swap(link_field, link, link | locked) {
    if node.get(link_field) != link | locked { return false }
    node.pause()
  }

  true
}

// Locks a node for good, marks it as removed, and returns its link. The caller holds the lock of
// the node before it.
fn lock_for_removal<M: Memory>(node: Node<M>) -> u64 {
  loop {
    link = node.get(link_field)
    if link & locked == 0 and node.compare_swap(link_field, link, link | locked | removed) {
      return link
    }

    node.pause()
  }
}
