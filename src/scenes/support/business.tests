// A business to run a scene in, and the steps that give it a history.
import server/scenarios { Reply }
import ./calls {
  Person, add_family, add_part, add_person, admin, deliver, inspect, order, rebuild, receive,
  register, sell, set_terms,
}
import ./days { day_at }
import ./replies { core_ids }

// A business with a family of two pumps, a family of one motor, and a dealer.
pub data Business { pumps: Int, motors: Int, ann: Person }

pub fn open_business() -> Business {
  pumps = add_family(admin(), "Pumps").int_at("id")
  for part_number in ["P-100", "P-200"] { _ = add_part(admin(), part_number, pumps) }
  motors = add_family(admin(), "Motors").int_at("id")
  _ = add_part(admin(), "M-7", motors)
  Business { pumps, motors, ann: add_person("ann", "dealer") }
}

pub fn send_back(
  dealer: Person,
  reference: Str,
  arrived_on: Str,
  part_number: Str = "P-100",
) -> Reply {
  receive(register(dealer, reference, part_number).int_at("id"), arrived_on)
}

pub fn graded_core(
  dealer: Person,
  reference: Str,
  grade: Str,
  arrived_on: Str = "2027-02-01",
) -> Int {
  inspect(send_back(dealer, reference, arrived_on).int_at("id"), grade).int_at("id")
}

// Records deposits that last 180 days.
pub fn sell_many(dealer: Person, count: Size, days_ago: Int) {
  for i in 0..count {
    expect sell(dealer, "{days_ago} {i}", day_at(-days_ago), day_at(180 - days_ago)).status() == 201
  }
}

pub fn send_many(dealer: Person, count: Size, days_ago: Int) -> List<Int> {
  List.filled_by(count, i => send_back(dealer, "{days_ago} {i}", day_at(-days_ago)).int_at("id"))
}

// How far a core gets, and with what grade and workshop result.
pub table Fate    | grade: Str? | survived: Bool? {
  still_out       | none        | none
  ungraded        | none        | none
  scrap           | "scrap"     | none
  good_waiting    | "good"      | none
  good_rebuilt    | "good"      | true
  good_failed     | "good"      | false
  damaged_waiting | "damaged"   | none
  damaged_rebuilt | "damaged"   | true
  damaged_failed  | "damaged"   | false
}

// Grades a core, and gives it a workshop result, as far as its fate goes.
pub fn meet_fate(core: Int, fate: Fate) {
  _ = inspect(core, fate.grade else return)
  _ = rebuild(core, fate.survived else return)
}

pub fn buy(reference: Str, quantity: Int, fate: Fate) {
  for core in core_ids(deliver(order(reference, quantity).int_at("id"), quantity)) {
    meet_fate(core, fate)
  }
}

// Pumps have 180 days to come back. Of Ann's ten old sales, six gave a usable core after 30 days
// and two gave scrap. Bo bought twenty today. Returns Bo.
pub fn add_mixed_history(business: Business) -> Person {
  (bo, ungraded) = add_mixed_history_before_scrap(business)
  for core in ungraded { _ = inspect(core, "scrap") }
  bo
}

// The same, but leaves those two cores ungraded, and returns them too.
pub fn add_mixed_history_before_scrap(business: Business) -> (Person, List<Int>) {
  bo = add_person("bo", "dealer")
  set_terms(business.pumps, 180, 50, 0)
  sell_many(business.ann, 10, days_ago: 200)
  sell_many(bo, 20, days_ago: 0)
  ids = send_many(business.ann, 8, days_ago: 170)
  for at, survived in [true, true, true, false, true, false] {
    _ = inspect(ids[at], if at < 4 { "good" } else { "damaged" })
    _ = rebuild(ids[at], survived)
  }

  (bo, ids[6..])
}
