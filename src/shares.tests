import ../share/money { max_dollars }
import ./helpers { at_limit, stretching }

fn shares_of(budget: Dollars, pledges: [Figures]) -> List<Int> {
  totals = add_up(pledges)
  pledges.map(it => share(it, gap(budget, totals.pledged), totals.stretchable))
}

test "the gap is shared in proportion, among those who can stretch" {
  expect shares_of(10_000, [stretching(1_000), at_limit(4_000), stretching(3_000)])
    == [500, 0, 1_500]
}

test "equal pledges get equal shares, rounded up" {
  expect shares_of(400, [stretching(100), stretching(100), stretching(100)]) == [34, 34, 34]
}

test "nobody is asked for more once the budget is covered" {
  expect shares_of(each(299, 300), [stretching(100), stretching(200)]) == [0, 0]
}

test "nobody is asked for more if there's no pledge to stretch" {
  expect shares_of(500, []).is_empty()
  expect shares_of(500, [at_limit(100), stretching(0)]) == [0, 0]
}

test "the largest figures don't overflow" {
  expect shares_of(max_dollars, [stretching(max_dollars / 2)]) == [max_dollars / 2]
  expect share(stretching(max_dollars), max_dollars, max_dollars) == max_dollars
}
