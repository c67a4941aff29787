// src/previews.tests and src/replacing.tests read the warnings back from the forms.
import random
import ./sample_books { Small, draw_book, draw_order, snapshot_at }
import ./standing { book }

test "a preview agrees with the whole book once the order is in it" (seed: u32, now: Small) {
  var rng = random.new(seed)
  orders = draw_book(edit rng)
  (present, order) = (snapshot_at(orders, now), draw_order(edit rng, orders, now))
  previewed = entries_under(plans_with(present.plans(), order), present)
  posted = snapshot_at(orders + [order], now)
  expect Snapshot.of(previewed, present.reading, present.at) == posted

  outcome = Outcome.of(present, order, [])
  expect outcome.changes == changes.since(copy present, book(orders + [order], now, 3))
  expect outcome.risks == risks.find(posted)
}
