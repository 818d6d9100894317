// What scrap and taking back may do to a forecast, whatever the past was.
import ../main { with_server }
import ./support/business { Fate, buy, graded_core, sell_many, send_back, send_many }
import ./support/calls { admin, deliver, forecast, inspect, order, rebuild, take_back }
import ./support/days { day_at }
import ./support/draws { Few, Sender, Verdict }
import ./support/past {
  DueIn, FewDays, Later, PastPurchases, PastSales, deliver_one, open_with_past,
}
import ./support/replies { core_ids, number_at }

with main

// A core that comes with a purchase's due date is bought.
type ScrapArrivals = List<(Sender, FewDays, DueIn?)> where 1 <= it.size <= 6

test "a core that arrives and is graded scrap never raises a forecast" (
  sales: PastSales,
  bought: PastPurchases,
  scrap: ScrapArrivals,
) {
  set_time_limit(5m)
  with_server(() => {
    (pumps, dealers) = open_with_past(sales, bought)
    ann = dealers[0]

    // Whatever was drawn, there's a forecast, a deposit to take, and others to expect cores for.
    _ = rebuild(graded_core(ann, "with no deposit", "good", "2026-01-01"), true)
    for days_ago in [6, 0] { sell_many(ann, 2, days_ago) }

    for at, (sender, days_ago, due_in) in scrap {
      purchase = due_in.map(days => order("scrap {at}", 1, day_at(days), sender.part_number))
      earlier = [1, 3, 90].map(days => (days, forecast(pumps, "demand=9&days={days}&sales=50")))
      core = if purchase is some(ordered) {
        core_ids(deliver(ordered.int_at("id"), 1, day_at(-days_ago)))[0]
      } else {
        send_back(dealers[sender.dealer], "scrap {at}", day_at(-days_ago), sender.part_number)
          .int_at("id")
      }

      expect inspect(core, "scrap").status() == 200

      for (days, before) in earlier {
        after = forecast(pumps, "demand=9&days={days}&sales=50")
        for path in ["expected_rebuilds.total", "expected_returns", "expected_new_returns"] {
          expect number_at(after, path) <= number_at(before, path)
        }
      }
    }
  })
}

test "once a dealer's core is graded, bought scrap changes nothing that's expected from dealers" (
  sales: PastSales,
  bought: [Fate; 3],
  verdict: Verdict,
  scrap: Few,
) {
  set_time_limit(5m)
  with_server(() => {
    (pumps, dealers) = open_with_past(sales, [])
    ann = dealers[0]

    // No bought core is left ungraded, so `from_ungraded` is all from dealers.
    for at, fate in bought {
      if fate.grade is not none { buy("{at}", 1, fate) }
    }

    // Whatever was drawn, there's a forecast, an ungraded return, and deposits to expect cores for.
    buy("tried", 1, :good_rebuilt)
    _ = graded_core(ann, "with no deposit", verdict.name, "2026-01-01")
    for days_ago in [6, 0] { sell_many(ann, 2, days_ago) }
    _ = send_many(ann, 1, days_ago: 3)

    before = forecast(pumps, "demand=9&sales=50")
    buy("bad", scrap, :scrap)
    after = forecast(pumps, "demand=9&sales=50")
    for path in ["expected_returns", "expected_new_returns", "expected_rebuilds"] {
      expect after.json_at(path) == before.json_at(path)
    }
  })
}

test "taking back a whole delivery leaves the purchase, the cores and the forecast as they were" (
  sales: PastSales,
  bought: PastPurchases,
  earlier: [Fate; 3],
  due_in: DueIn,
  quantity: Few,
  later: Later,
  days_ago: FewDays,
) {
  set_time_limit(5m)
  with_server(() => {
    (pumps, dealers) = open_with_past(sales, bought)
    _ = rebuild(graded_core(dealers[0], "so that there's a forecast", "good", "2026-01-01"), true)

    arrived = earlier.filter(fate => fate != :still_out)
    id = order("mistyped", arrived.size + quantity + later, day_at(due_in)).int_at("id")
    for fate in arrived { deliver_one(id, fate) }

    paths = [
      "/purchases",
      "/cores?limit=100",
      "/families/{pumps}/forecast?demand=30&days=3&sales=9",
    ]
    before = paths.map(path => admin().get(path).body)
    delivered = core_ids(deliver(id, quantity, day_at(-days_ago)))
    expect core_ids(take_back(id, quantity), status: 200) == delivered
    expect paths.map(path => admin().get(path).body) == before
  })
}
