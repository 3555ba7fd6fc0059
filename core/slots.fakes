// Lets tests look at the stacks of free slots, which a census doesn't.

// Follows every stack's links, and returns the indexes of the slots there, in rising order. A slot
// that's on two stacks is listed twice.
pub fn stacked_indexes<M: Memory>(slots: Slots<M>) -> List<Int> {
  var indexes = List<Int>()
  for stack in 0..slots.stacks {
    var link = slots.words.get(slots.top_word(stack))
    while Handle.from_link(link) is some(handle) {
      start = slots.start(handle)
      if slots.words.get(start + stamp_word) != link | free { panic("a stacked slot isn't free") }
      if indexes.size == slots.capacity { panic("the stacks hold more slots than there are") }
      indexes.push(slots.index(handle))
      link = slots.words.get(start + next_free_word)
    }
  }

  indexes.sorted()
}
