fn following(followed: List<Size>, is_in_force: Bool = true) -> Ruling {
  precedent = Precedent { facts: [:vicar], verdict: :counts, deciding: [:vicar] }
  Ruling { dispute: 0, precedent, followed, is_in_force }
}

test "reliance runs through a chain of rulings, and nowhere else" {
  rulings = [following([]), following([]), following([0]), following([1]), following([1, 2])]
  expect relying_on(rulings, 0) == [2, 4]
  expect relying_on(rulings, 1) == [3, 4]
  expect relying_on(rulings, 2) == [4]
  expect relying_on(rulings, 4) == []
}

test "a result that relied on a ruling twice over is listed once" {
  expect relying_on([following([]), following([0]), following([0, 1])], 0) == [1, 2]
}

test "a result that has been reopened already isn't listed again" {
  expect relying_on([following([]), following([0], is_in_force: false), following([0])], 0) == [2]
}
