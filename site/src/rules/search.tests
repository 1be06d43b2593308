fn worth_of(wants: [Want], items: [Int]) -> Int {
  wants.filter(want => want.needs.all(item => items.has(item))).sum(want => want.worth)
}

fn items_in(bits: Int) -> List<Int> {
  [0, 1, 2, 3, 4, 5, 6, 7].filter(item => (bits >> item) & 1 == 1)
}

test "a pair that's worth nothing apart beats two that are each worth something" {
  wants = [
    Want { needs: [0], worth: 1 },
    Want { needs: [1], worth: 1 },
    Want { needs: [2, 3], worth: 3 },
  ]
  expect best_choices(wants, 4, 5).map(it => it.items)
    == [[0], [2, 3], [0, 2, 3], [0, 1, 2, 3], [0, 1, 2, 3]]
}

test "each choice is as good, and as small, as trying every subset finds" (
  drawn: List<(u8, u8, u8)>,
) {
  // Two draws are combined so that most wants need only a few items.
  wants = drawn
    .map(((a, b, worth)) => Want {
      needs: items_in(a & (b *% 37 +% 11)),
      worth: Int(worth) % 9 + 1,
    })
    .filter(want => not want.needs.is_empty())
  subsets = List.filled_by(256, bits => (items_in(bits).size, worth_of(wants, items_in(bits))))
  for at, choice in best_choices(wants, 8, 8) {
    best = subsets.filter(it => it.0 <= at + 1).min_by(((size, worth)) => (-worth, size))
    expect choice.is_best and best == (choice.items.size, choice.worth)
    expect worth_of(wants, choice.items) == choice.worth
  }
}

test "a search that runs out of steps says so, and still keeps to its budget" {
  wants = List.filled_by(30, at => Want { needs: [at, (at * 7 + 1) % 30], worth: 1 })
  choice = best_choices(wants, 30, 8, steps_each: 3)[7]
  expect not choice.is_best and 0 < choice.items.size <= 8
  expect worth_of(wants, choice.items) == choice.worth
}

test "wants that overlap heavily don't use up the steps" {
  wants = List.filled_by(255, bits => Want { needs: items_in(bits + 1), worth: 1 })
  expect best_choices(wants, 8, 8).all(choice => choice.is_best)
}
