// Sums over every pair of positions, for claims.

pub spec fn sum(count: Int, term: fn(Int, Int) -> Int) -> Int {
  range_list(0, count).sum(i => range_list(0, count).sum(j => term(i, j)))
}

pub proof fn same(count: Int, first: fn(Int, Int) -> Int, second: fn(Int, Int) -> Int) {
  require every i in 0..count {
    every j in 0..count { first(i, j) == second(i, j) }
  }

  claim sum(count, first) == sum(count, second)
}

pub proof fn all_zero(count: Int, term: fn(Int, Int) -> Int) {
  require every i in 0..count {
    every j in 0..count { term(i, j) == 0 }
  }

  claim sum(count, term) == 0
}

pub proof fn add(
  count: Int,
  whole: fn(Int, Int) -> Int,
  first: fn(Int, Int) -> Int,
  second: fn(Int, Int) -> Int,
) {
  require every i in 0..count {
    every j in 0..count { whole(i, j) == first(i, j) + second(i, j) }
  }

  claim sum(count, whole) == sum(count, first) + sum(count, second)
}

pub proof fn scale(count: Int, term: fn(Int, Int) -> Int, factor: Int) {
  claim sum(count, (i, j) => factor * term(i, j)) == factor * sum(count, term)

  spec all = range_list(0, count)
  sum_scaled(all, factor, i => all.sum(j => term(i, j)), i => all.sum(j => factor * term(i, j)))
}

pub proof fn product(count: Int, row: fn(Int) -> Int, column: fn(Int) -> Int) {
  claim sum(count, (i, j) => row(i) * column(j))
    == range_list(0, count).sum(row) * range_list(0, count).sum(column)

  spec all = range_list(0, count)
  spec columns = all.sum(column)
  prove every i in all { all.sum(j => row(i) * column(j)) == columns * row(i) } by {
    sum_scaled(all, row(i), column, j => row(i) * column(j))
  }

  sum_scaled(all, columns, row, i => all.sum(j => row(i) * column(j)))
}

pub proof fn only_one(count: Int, term: fn(Int) -> Int, at: Int) {
  require 0 <= at < count, every i in 0..count { i == at or term(i) == 0 }
  claim range_list(0, count).sum(term) == term(at)
}

pub proof fn positive_if_any(count: Int, term: fn(Int, Int) -> Int) {
  require every i in 0..count {
    every j in 0..count { term(i, j) >= 0 }
  }

  claim sum(count, term) >= 0
  claim if sum(count, term) == 0 {
    every i in 0..count {
      every j in 0..count { term(i, j) == 0 }
    }
  }
}

// A sum over every pair of positions is one over every pair of items.
pub proof fn by_items<T: Exact>(items: [T], term: fn(Int, Int) -> Int, item_term: fn(T, T) -> Int) {
  require every i, first in items {
    every j, second in items { term(i, j) == item_term(first, second) }
  }

  claim sum(items.size, term) == items.sum(first => items.sum(second => item_term(first, second)))
}
