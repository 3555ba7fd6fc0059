// A memory that only one thread uses, so that a proof can run the real code and see every word.
import ../../memory { Memory }

// A pool has a block of words for its slots, one for its seats and one for its orphans.
pub type Block = Int where 0 <= it < 3

pub port Solo {
  get(block: Block, at: Int) -> u64
  set(block: Block, at: Int, value: u64)
}

pub data SoloRam { blocks: [List<u64>; 3] }

pub spec fn SoloRam.word(self, words: SoloWords, at: Int) -> u64 {
  @blocks[words.block].get(at) else 0
}

// No block but that of these words has changed.
pub spec fn SoloRam.differs_only_in(self, before: SoloRam, words: SoloWords) -> Bool {
  every block in 0..3 {
    block == words.block or @blocks[block] == before.blocks[block]
  }
}

pub SoloRam is Solo {
  fn get(self, block: Block, at: Int) -> u64 { @blocks[block][at] }
  fn set(edit self, block: Block, at: Int, value: u64) { @blocks[block][at] = value }
}

pub data SoloWords { block: Block }

pub SoloWords is Memory {
  fn get(self, at: Int) -> u64 uses Solo { Solo.get(@block, at) }
  fn get_pair(self, at: Int) -> (u64, u64) uses Solo { (@get(at), @get(at + 1)) }
  fn set(self, at: Int, value: u64) uses Solo { Solo.set(@block, at, value) }
  fn set_soon(self, at: Int, value: u64) uses Solo { @set(at, value) }
  fn increment(self, at: Int) uses Solo { @set(at, @get(at) + 1) }

  fn compare_swap(self, at: Int, expected: u64, value: u64) -> Bool uses Solo {
    if @get(at) != expected { return false }
    @set(at, value)
    true
  }

  fn pause(self) {}
}
