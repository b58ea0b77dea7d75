import random
import ./books { roster_of, scores_header, subscribers_file }
import ./pieces
import ./risks

// With this many subscribers, a score that one or two of them have is kept in its Map.
pub const large_book = 3 * sparsest

// How many readings there's room for, if the rows take turns among the subscribers and the scores.
fn room_for(subscriber_count: Size, score_count: Size, row_count: Size, piece_size: Size) -> Size {
  book = roster_of(subscribers_file("1,5,left ".repeat(subscriber_count)))
  var text = "{scores_header}"
  for row in 0..row_count {
    text.add("s{row % subscriber_count + 1},{row % score_count},2026-01-01,1\n")
  }

  risks.load(pieces.of_text(text, piece_size), book).store.many.size
}

test "scores that few subscribers have don't each take room for everyone" {
  expect room_for(1000, score_count: 250, row_count: 1000, piece_size: pieces.usual_size) <= 8000
}

test "the room for readings is in proportion to the files, whatever their shape" (seed: u32) {
  var rng = random.new(seed)
  (people, names, rows) = (1 + rng.below(600), 1 + rng.below(200), rng.below(600))
  expect room_for(people, names, rows, piece_size: 1 + rng.below(2000)) <= 8 * people + 32 * rows
}
