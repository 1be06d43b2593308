// Chooses a few items so as to satisfy the wants that are worth most. Taking the best item again
// and again isn't good enough, since two that are worth nothing apart may be worth most together.
// So this tries every choice that might beat the best so far.

// Shares are counted in these parts of a unit, so that they can be whole numbers.
const share_scale = 1000

// A want is worth something only if all the items that it needs are chosen.
pub data Want { needs: List<Int>, worth: Int }

// `is_best` is false if the search gave up before it had ruled out every better choice.
pub data Choice { items: List<Int> = [], worth: Int = 0, is_best: Bool = true }

type Search {
  wants: List<Want>,
  is_taken: List<Bool>,
  taken: List<Int>,
  best: Choice,
  steps_left: Int,
}

// Returns a choice for each budget from 1 to `max_budget`. One that's no better than the choice
// before is the same as it, so no item is wasted.
pub fn best_choices(
  wants: [Want],
  item_count: Size,
  max_budget: Int,
  steps_each: Int = 2000,
) -> List<Choice> {
  var search = Search {
    // The cheapest go first, which finds a good choice early and so cuts off more of the rest.
    wants: wants
      .filter(want => want.needs.size <= max_budget)
      .sorted_by(want => (want.needs.size, -want.worth)),
    is_taken: List.filled(item_count, false),
    taken: [],
    best: Choice {},
    steps_left: 0,
  }

  var choices = List<Choice>()
  for budget in 1..=max_budget {
    search.steps_left = steps_each
    search.best.is_best = true
    search.explore(0, budget)
    choices.push(search.best)
  }

  choices
}

// Tries each want from `first` on as the next to satisfy, with `room` for that many more items.
fn Search.explore(edit self, first: Int, room: Int) {
  if @steps_left == 0 {
    @best.is_best = false
    return
  }

  @steps_left -= 1
  worth = @wants.sum(want => if @missing(want) == 0 { want.worth } else { 0 })
  if worth > @best.worth { @best = Choice { ..@best, items: @taken.sorted(), worth } }
  for at in first..@wants.size {
    added = @wants[at].needs.filter(item => not @is_taken[item])
    if added.is_empty() or added.size > room or @repeats_a_choice(at, added) { continue }
    if not @best.is_best or worth + @most_to_gain(at, room) <= @best.worth { return }
    for item in added { @is_taken[item] = true }
    @taken.extend(added)
    @explore(at + 1, room - added.size)
    @taken.truncate(@taken.size - added.size)
    for item in added { @is_taken[item] = false }
  }
}

// If these items would also satisfy a want that was passed over, they were tried along with it.
fn Search.repeats_a_choice(self, at: Int, added: [Int]) -> Bool {
  @wants[..at].any(
    want => @missing(want) > 0 and want.needs.all(item => @is_taken[item] or added.has(item))
  )
}

fn Search.missing(self, want: Want) -> Int { want.needs.count(item => not @is_taken[item]) }

// Each want's worth is shared among the items that it's missing. No choice can gain more than the
// largest shares that there's room for.
fn Search.most_to_gain(self, first: Int, room: Int) -> Int {
  var shares = List.filled(@is_taken.size, 0)
  for want in @wants[first..] {
    cost = @missing(want)
    if cost == 0 or cost > room { continue }
    share = (want.worth * share_scale).ceil_div(cost)
    for item in want.needs {
      if not @is_taken[item] { shares[item] += share }
    }
  }

  var largest = shares.filter(share => share > 0).sorted_by(share => -share)
  largest.truncate(room)
  largest.sum() / share_scale
}
