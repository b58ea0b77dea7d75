test "a lead has to be larger than its margin" {
  clear = Lead { gap: 101, margin: 100 }
  close = Lead { gap: 100, margin: each(100, none) }
  expect Verdict { leader: 1, over_chance: clear, over_scores: [clear, close] }.winner() == 1
  expect Verdict { leader: 0, over_chance: clear, over_scores: [clear, close] }.winner() is none
  expect Verdict { leader: 1, over_chance: close, over_scores: [clear, close] }.winner() is none
}
