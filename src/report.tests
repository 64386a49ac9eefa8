import ./name { named }
import ./progress { troubled_by }
import ./puzzle { Kind }

fn learner(name: Str, denominators: [Int]) -> Entry {
  Entry {
    name: named(name),
    progress: troubled_by(denominators.map(denominator => (Kind.simple, denominator))),
  }
}

test "learners are sorted by name, with digits before letters" {
  class = ["b", "ab", "9", "a1", "Z", "a", "10"].map(name => learner(name, []))
  expect lines(class).map(line => "{line.cut(',').0}")
    == ["10", "9", "a", "a1", "ab", "b", "z", "Class needs: nothing."]
}

test "the most learners come first, and then the smaller denominator" {
  class = [learner("a", [12, 10, 9]), learner("b", [12, 2]), learner("c", [5, 12, 10, 9])]
  expect lines(class).last()
    == "Class needs: 12 (3 learners), 9 (2 learners), 10 (2 learners), 2 (1 learner), 5 (1 learner)."
}

test "a learner counts once for a denominator that several topics have" {
  progress = troubled_by([(:simple, 4), (:decimal, 4), (:unreduced, 4)])
  expect lines([Entry { name: named("a"), progress }]).last() == "Class needs: 4 (1 learner)."
}

test "a class with only a bad record isn't empty" {
  expect lines([]) == ["No learners yet."]
  expect lines([Entry { name: named("bo"), progress: none }])
    == ["bo: the record can't be read.", "Class needs: nothing."]
}
