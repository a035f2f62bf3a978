// Carries equal amounts through a sum.

part of wrench

internal proof fn equal_sums(sum: Amount, a: Amount, like_a: Amount, b: Amount, like_b: Amount) {
  require sum.equals(a.plus(b)), a.equals(like_a), b.equals(like_b), a.unit > 0, b.unit > 0
  claim sum.equals(like_a.plus(like_b))

  equals_is_transitive(sum, a.plus(b), like_a.plus(like_b))
}

internal proof fn equals_is_transitive(a: Amount, b: Amount, c: Amount) {
  require a.equals(b), b.equals(c), b.unit > 0
  claim a.equals(c)
}
