// Builds lists that only proofs see.

// This is `List.filled` with no limit on the size, since a save may count more than a List holds.
pub spec fn filled<T: Exact>(count: Int, item: T) -> [T] {
  claim result.size == max(count, 0) and every other in result { identical(other, item) }

  if count <= 0 { [] } else { filled(count - 1, item) + [item] }
}
