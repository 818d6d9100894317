fn march(day: Int) -> Date { Date.of(2027, 3, day) else panic("that's a day in March") }
fn window(from: Int, to: Int) -> Window { Window { sold_on: march(from), expires_on: march(to) } }

test "cores take the deposits nearest expiry, and the first of a tie" {
  deposits = [window(1, 20), window(3, 10), window(2, 10)]
  expect assign(List.filled(4, march(5)), deposits) == [some(1), some(2), some(0), none]
}

test "a core may arrive on the day of the sale or of the expiry, and not outside them" {
  for (day, is_matched) in [(4, false), (5, true), (9, true), (10, false)] {
    expect (assign([march(day)], [window(5, 9)])[0] is not none) == is_matched
  }
}

type SmallDay = Int where 1 <= it <= 8
type Days = List<SmallDay> where it.size <= 6
type Spans = List<(SmallDay, SmallDay)> where it.size <= 6

// Tries every way of pairing them.
fn most_pairs(days: [SmallDay], spans: [(SmallDay, SmallDay)]) -> Int {
  day = days.first() else return 0
  var most = most_pairs(days[1..], spans)
  for at, (from, to) in spans {
    if from <= day <= to {
      var others = copy spans
      others.remove(at)
      most = max(most, 1 + most_pairs(days[1..], others))
    }
  }

  most
}

test "no other pairing would match more of a dealer's cores" (days: Days, spans: Spans) {
  chosen = assign(days.sorted().map(day => march(day)), spans.map(((from, to)) => window(from, to)))
  expect chosen.count(at => at is not none) == most_pairs(days, spans)
}
