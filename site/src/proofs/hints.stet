// Why a hint always finds its cutting, and why none is left over at the end.
part of level

// If a parent is at every tie point in `more` that it's at in `fewer`, it only has as many cuttings
// in each by being at just the same ones.
proof fn compare_counts(fewer: [Tied?], more: [Tied?], parent: Parent) {
  require fewer.size == more.size
  require every i, slot in fewer {
    if slot?.parent == parent { more[i]?.parent == parent }
  }

  spec in_fewer = fewer.count(slot => slot?.parent == parent)
  spec in_more = more.count(slot => slot?.parent == parent)
  claim in_fewer <= in_more
  claim every i, slot in more {
    if slot?.parent == parent and fewer[i]?.parent != parent { in_fewer < in_more }
  }

  if fewer.size > 0 {
    compare_counts(fewer[..fewer.size - 1], more[..more.size - 1], parent)
  }
}
