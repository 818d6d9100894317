// Compares deliveries and taking back with a plain model, which shares no code with the server.
import ../main { with_server }
import ./support/business { open_business }
import ./support/calls { close, cores_of, deliver, inspect, order, take_back }
import ./support/days { day_at }
import ./support/draws { Few, Pick, SmallDay, Verdict }
import ./support/replies { core_ids, expect_conflict, expect_purchase }

with main

type Clerical = book_in(Few, SmallDay) | remove(Few) | grade(Pick, Verdict) | give_up

type Clericals = List<(Bool, Clerical)> where it.size <= 20

// Its cores are in the order that they were booked in.
data ModelPurchase {
  id: Int,
  here: List<Int> = [],
  graded: List<Int> = [],
  is_closed: Bool = false,
}

const model_quantity = 6

fn ModelPurchase.outstanding(self) -> Int {
  if @is_closed { 0 } else { model_quantity - @here.size }
}

fn ModelPurchase.status(self) -> Str {
  if @is_closed { "closed" } else if @outstanding() == 0 { "received" } else { "open" }
}

test "two purchases agree with a model, in any order of deliveries, grades and taking back" (
  steps: Clericals,
) {
  set_time_limit(5m)
  with_server(() => {
    _ = open_business()
    var bought =
      ["a", "b"].map(name => ModelPurchase { id: order(name, model_quantity).int_at("id") })
    var used = Set<Int>()

    // Each begins with some cores, so that most steps have something to act on.
    start: List<(Bool, Clerical)> = [(true, :book_in(3, 2)), (false, :book_in(4, 2))]
    for (is_first, step) in start + steps {
      edit model = bought[if is_first { 0 } else { 1 }]
      ungraded = model.here.filter(core => not model.graded.has(core))
      match step {
        :book_in(quantity, day) => {
          reply = deliver(model.id, quantity, day_at(-day))
          if quantity > model.outstanding() {
            expect_conflict(
              reply,
              if model.status() == "open" { "over_delivery" } else { "not_open" },
            )
          } else {
            for core in core_ids(reply).sorted() {
              expect not used.has(core)
              used.add(core)
              model.here.push(core)
            }
          }
        }
        :remove(quantity) => {
          reply = take_back(model.id, quantity)
          if quantity > ungraded.size {
            expect_conflict(reply, "too_many")
          } else {
            last = ungraded.last_items(quantity)
            expect core_ids(reply, status: 200) == last.sorted()
            model.here.retain(core => not last.has(core))
          }
        }
        :grade(pick, verdict) => if ungraded.get(pick) is some(core) {
          expect inspect(core, verdict.name).status() == 200
          model.graded.push(core)
        }
        :give_up => {
          expect close(model.id).status() == if model.status() == "open" { 200 } else { 409 }
          if model.status() == "open" { model.is_closed = true }
        }
      }
    }

    for model in bought {
      expect_purchase(model.id, model.status(), model.here.size, model.outstanding())
      expect cores_of(model.id) == model.here
    }
  })
}
