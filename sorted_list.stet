// A set of Ints that threads share, as a sorted linked list with a lock in each node. It's also the
// example of how to build a structure on a pool.
//
// Searches take no locks. A change locks only the nodes whose links it depends on, in list order.
// It holds no lock while it waits for another, since a pause may be long.

pub module

import ./memory { Memory }
import ./reclaim { Full, Handle, Member, Node, Reader }

// The number of fields that the list's pool must have.
pub const fields = 2

const key_field = 0
const link_field = 1

// A node's flags are in the tag bits of its link, so one compare-and-swap can both lock the node
// and check that it's still in the list, with the same successor.
const locked: u64 = 1
const removed: u64 = 2

// The head is a node with no key. Use a list only with members of the pool that it was made in.
pub type SortedList { head: Handle }

pub fn SortedList.new<M: Memory>(edit member: Member<M>) -> SortedList fails Full {
  SortedList { head: member.allocate([0, 0]) }
}

pub fn SortedList.has<M: Memory>(self, edit member: Member<M>, key: Int) -> Bool {
  @at_place_of(
    edit member,
    key,
    (place, _) => place.node_with(key) is some(node) and not is_removed(node),
  )
}

// Returns false if the key was there already.
pub fn SortedList.insert<M: Memory>(self, edit member: Member<M>, key: Int) -> Bool fails Full {
  // The first try's own span may have been all that held a slot back.
  @try_insert(edit member, key) catch Full {} { @try_insert(edit member, key) }
}

fn SortedList.try_insert<M: Memory>(self, edit member: Member<M>, key: Int) -> Bool {
  @at_place_of(edit member, key, (place, edit inside) => {
    if place.node_with(key) is some(node) and not is_removed(node) { return false }

    // If the key's node is being removed, this waits for it to be unlinked, and then fails.
    if not lock_if_linked(place.before, place.link()) { return none }
    fresh = inside.allocate([u64.wrap(key), place.link()]) catch Full {} {
      place.before.set_soon(link_field, place.link())
      fail Full {}
    }

    place.before.set(link_field, fresh.bits)  // This unlocks it too.
    true
  })
}

// Returns false if the key wasn't there.
pub fn SortedList.remove<M: Memory>(self, edit member: Member<M>, key: Int) -> Bool {
  var unlinked: Handle? = none
  was_there = @at_place_of(edit member, key, (place, _) => {
    node = place.node_with(key) else return false
    if not lock_if_linked(place.before, node.handle.bits) { return none }
    link = lock_for_removal(node) else {
      place.before.set_soon(link_field, node.handle.bits)
      node.pause()
      return none
    }

    place.before.set_soon(link_field, link)  // This unlocks it too.
    unlinked = node.handle
    true
  })

  // This comes after the read, whose span would hold the node back.
  if unlinked is some(node) {
    member.retire(node) catch _ { panic("only one thread can unlink a node") }
  }

  was_there
}

// Visits the keys in rising order. `visit` may take as long as it likes, and no change waits for
// it. A key that's inserted or removed meanwhile may or may not be visited.
pub fn SortedList.each<M: Memory, E>(self, edit member: Member<M>, visit: fn(Int) fails E) fails E {
  var latest: Int? = none
  var link = member.read((reader, _) => @protect_head(reader).get(link_field))

  // Each node has a read of its own. One read for them all would hold back more after every slow
  // visit.
  while Handle.from_link(link) is some(next) {
    link = member.read((reader, _) => {
      // If the node was retired meanwhile, this starts over.
      node = reader.protect(next) else return @protect_head(reader).get(link_field)
      (key, next_link) = (key_of(node), node.get(link_field))
      is_new = not (latest is some(seen) and key <= seen)
      if is_new and next_link & removed == 0 {
        latest = key
        visit(key)
      }

      next_link
    })
  }
}

// Two nodes that were neighbors when they were read. At the end of the list, there's no `after`.
type Place<M: Memory> { before: Node<M>, after: Node<M>? }

fn Place.link(self) -> u64 { @after?.handle.bits else 0 }

fn Place.node_with(self, key: Int) -> Node<M>? {
  if @after is some(node) and key_of(node) == key { node } else { none }
}

// Finds the key's place and passes it to `attempt`, again and again until that has an answer.
//
// Each try has a read of its own. A thread may keep trying for as long as another is stalled, and
// in a single read, it would hold back every node that was made in that time.
fn SortedList.at_place_of<M: Memory, E>(
  self,
  edit member: Member<M>,
  key: Int,
  attempt: fn(Place<M>, edit Member<M>) -> Bool? fails E,
) -> Bool fails E {
  loop {
    outcome = member.read((reader, edit inside) => attempt(try @find(reader, key), edit inside))
    if outcome is some(answer) { return answer }
  }
}

// Returns the place just before the first key that's at least `key`, or none if it comes to a node
// that was retired meanwhile.
fn SortedList.find<M: Memory>(self, reader: Reader<M>, key: Int) -> Place<M>? {
  from reader

  var before = @protect_head(reader)
  var link = before.get(link_field)
  loop {
    next = Handle.from_link(link) else return Place { before, after: none }
    after = try reader.protect(next)
    (found, next_link) = after.get_pair(key_field)
    if Int.wrap(found) >= key { return Place { before, after } }
    before = after
    link = next_link
  }
}

fn SortedList.protect_head<M: Memory>(self, reader: Reader<M>) -> Node<M> {
  from reader

  reader.protect(@head) else panic("the list was made in another pool")
}

fn key_of<M: Memory>(node: Node<M>) -> Int { Int.wrap(node.get(key_field)) }

fn is_removed<M: Memory>(node: Node<M>) -> Bool { node.get(link_field) & removed != 0 }

// Locks a node, unless it has been removed or its link is no longer `link`.
fn lock_if_linked<M: Memory>(node: Node<M>, link: u64) -> Bool {
  while not node.compare_swap(link_field, link, link | locked) {
    // A removed node is locked too, and the next try would come back to it until it's unlinked.
    found = node.get(link_field)
    if found & locked != 0 { node.pause() }
    if found != link | locked { return false }
  }

  true
}

// Locks a node for good, marks it as removed, and returns its link, or none if another change got
// to it first. The caller holds the lock of the node before it.
fn lock_for_removal<M: Memory>(node: Node<M>) -> u64? {
  link = node.get(link_field) & ~locked
  if node.compare_swap(link_field, link, link | locked | removed) { link } else { none }
}
