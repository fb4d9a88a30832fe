// Cutting a card off at each point of a change. The closures are given the card to use.

import hytte
import random
import ./test_card { TestCard }

// Runs `trial` on a clone that fails after no requests, then after one, and so on, until it says
// that its change got through. Returns how many trials that took.
pub fn cut_off_after_each_request(
  start: TestCard,
  trial: fn(take TestCard) -> Bool fails hytte.Error,
) -> Int {
  var requests = 0
  while not trial(TestCard { ..start.clone(), requests_left: requests }) { requests += 1 }
  requests + 1
}

// Pulls the card out at each point, eight times over, since what's lost or torn is drawn. `change`
// says whether it finished, and `check` is told that.
pub fn cut_power_after_each_request(
  start: TestCard,
  change: fn(edit TestCard) -> Bool fails hytte.Error,
  check: fn(edit TestCard, Bool) fails hytte.Error,
) {
  var rng = random.new(1)
  trials = cut_off_after_each_request(start, failing => {
    var is_done = false
    for _ in 0..8 {
      var card = copy failing
      is_done = change(edit card)
      card.pull_out(edit rng)
      check(edit card, is_done)
    }

    is_done
  })

  expect trials > 5
}

// Returns whether the change finished before the card stopped answering.
pub fn is_finished(change: fn() fails hytte.Error) -> Bool {
  change() catch :card_failed { return false }
  true
}
