// The best offer of 40 posts that are seated in reverse, so that posts 0 to 7 are in a second band.
fn best_without(unavailable: [Int], to_beat: Size = 0) -> Offer? {
  var tally = Tally.new(40)
  row = tally.add_row()
  for (post, gain) in [(30, 9), (20, 9), (25, 7), (3, 7), (5, 2)] {
    tally.add_to_seat(gains_row, 39 - post, gain)
  }

  tally.best_replacement(row, List.filled_by(40, seat => 39 - seat), Set.of(unavailable), to_beat)
}

test "an unavailable post gives way to the next best, in its own band or another" {
  expect best_without([]) == Offer { post: 20, saving: 9 }
  expect best_without([20]) == Offer { post: 30, saving: 9 }
  expect best_without([20, 30]) == Offer { post: 3, saving: 7 }
  expect best_without([20, 30, 3]) == Offer { post: 25, saving: 7 }
  expect best_without([20, 30, 3, 25]) == Offer { post: 5, saving: 2 }
}

test "there's no offer if only unavailable posts save enough" {
  expect best_without([20, 30], to_beat: 7) is none
  expect best_without([20, 30, 3, 25, 5]) is none
}
