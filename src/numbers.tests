import ./message { max_number }

type Small = Int where 1 <= it <= 12
type Step = add(Small, Small) | remove(Small, Small)

test "a NumberSet agrees with a flag for each number" (steps: List<Step>) {
  var set = NumberSet.new(), flags = List.filled(14, false)
  for step in steps {
    (a, b) = match step {
      :add(a, b) | :remove(a, b) => (a, b)
    }

    span = Span { first: min(a, b), last: max(a, b) }
    expect set.overlaps(span) == flags[span.first..span.last + 1].has(true)

    if step is :add(_, _) { set.add(span) } else { set.remove(span) }
    for number in span.first..=span.last { flags[number] = step is :add(_, _) }

    var firsts = List<Int>(), lasts = List<Int>()
    for number in 1..=12 {
      expect set.has(number) == flags[number]
      if flags[number] and not flags[number - 1] { firsts.push(number) }
      if flags[number] and not flags[number + 1] { lasts.push(number) }
    }

    expect set.spans().map(run => Int(run.first)) == firsts
    expect set.spans().map(run => Int(run.last)) == lasts
  }
}

test "it holds every number at once" {
  var set = NumberSet.new()
  set.add(Span { first: 1, last: max_number })
  set.remove(single(1))
  set.remove(single(3))
  set.remove(single(max_number))
  expect set.spans().map(span => span.describe()) == ["2", "4-999999999999999998"]
}
