// The levels and paths of a binary heap, for the proofs about the queue and its deadlines. None of
// this is compiled.

// The height of a heap of this size.
pub spec fn level_count(size: Int) -> Int {
  if u64.of(size) is some(bits) { bits.bit_width() } else { 0 }
}

// It's `lowest`, or one of the positions above that.
pub spec fn is_on_path(at: Int, lowest: Int) -> Bool {
  claim if result { at <= lowest }

  at == lowest or (lowest > 0 and is_on_path(at, (lowest - 1) / 2))
}

pub proof fn path_goes_up(at: Int, lowest: Int) {
  require at > 0, is_on_path(at, lowest)
  claim is_on_path((at - 1) / 2, lowest)

  if at != lowest { path_goes_up(at, (lowest - 1) / 2) }
}
