import ../rules/first_village { first_wishes }
import ../rules/spot { at }

// The news, if the first few requests go from one standing to another.
fn told(changes: [(Standing, Standing)]) -> List<News> {
  before =
    List.filled_by(changes.size, i => Request { wish: first_wishes[i], standing: changes[i].0 })
  now = List.filled_by(changes.size, i => Request { wish: first_wishes[i], standing: changes[i].1 })
  news(before, now, [:dig(at("D3")), :fell(at("A4"))])
}

expect told([(:granted, :granted), (:erased(0), :erased(0)), (:unasked, :waiting)]) == []

test "all that one deed erased is one notice, and another deed's is another" {
  expect told([
    (:granted, :erased(1)), (:granted, :erased(0)), (:granted, :erased(1)), (:granted, :erased(1)),
  ])
    == [
      :erasure("Pip’s favor was erased when you dug a ditch at D3."),
      :erasure("Edith’s, Tom’s and Amara’s favors were erased when you felled the tree at A4."),
    ]
}

test "grants and restorations share a notice, apart from the bad news" {
  expect told([
    (:erased(0), :granted), (:waiting, :granted), (:granted, :erased(1)), (:waiting, :granted),
    (:waiting, :missed),
  ])
    == [
      :gave_up("Noor gave up waiting."),
      :good("Pip’s and Amara’s wishes are granted. Edith has shade again."),
      :erasure("Tom’s favor was erased when you felled the tree at A4."),
    ]
}
