// Compares matches and refunds with a plain model, which shares no code with the server.
import ../main { with_server }
import ./support/business { Business, open_business, send_back }
import ./support/calls { add_person, admin, correct, inspect, sell, set_terms }
import ./support/draws { Pick, Sender, SmallDay, Verdict }
import ./support/replies { deposit_of }

with main

type Action =
  | sale(Sender, SmallDay, SmallDay)
  | arrival(Sender, SmallDay)
  | mistyped_arrival(Sender)
  | correction(Pick, SmallDay)
  | part_correction(Pick, Sender, SmallDay?)
  | inspection(Pick, Verdict)
  | new_terms(Sender, Shares)

type Actions = List<Action> where it.size <= 30

// The percentage of its deposit that a poor core earns.
type Share = Int where 0 <= it <= 100
data Shares { damaged: Share, scrap: Share }

data ModelDeposit { id: Int, sender: Sender, from: Int, to: Int, paid: Int, shares: Shares }

data ModelCore {
  id: Int,
  sender: Sender,
  part: Sender,  // Only its part and family count.
  day: Int,
  deposit: ModelDeposit? = none,
  verdict: Verdict? = none,
}

// Pairs every core that it can, over all of the records.
fn model_match(edit returned: List<ModelCore>, edit open: List<ModelDeposit>) {
  open.sort_by(deposit => (deposit.to, deposit.id))
  returned.sort_by(core => (core.day, core.id))
  for edit core in returned {
    if core.deposit is not none { continue }
    at = open.find_where(deposit => {
      deposit.sender.dealer == core.sender.dealer
        and deposit.sender.family == core.part.family
        and deposit.from <= core.day <= deposit.to
    }) else continue

    core.deposit = open.remove(at)
  }
}

fn model_refund(core: ModelCore) -> Int? {
  ModelDeposit { paid, shares, .. } = try core.deposit
  match try core.verdict {
    :good => paid
    :damaged => paid * shares.damaged / 100
    :scrap => paid * shares.scrap / 100
  }
}

test "matches and refunds agree with a model, in any order of paperwork" (actions: Actions) {
  set_time_limit(5m)
  with_server(() => {
    Business { pumps, motors, ann } = open_business()
    (dealers, families) = ([ann, add_person("bo", "dealer")], [pumps, motors])
    var open = List<ModelDeposit>(), returned = List<ModelCore>()
    var terms = List.filled(2, Shares { damaged: 50, scrap: 0 })
    for step, action in actions {
      match action {
        :sale(sender, one, other) => {
          (from, to, paid) = (min(one, other), max(one, other), 1001 + 10 * step)
          reply = sell(
            dealers[sender.dealer],
            "{step}",
            "2027-02-0{from}",
            "2027-02-0{to}",
            sender.part_number,
            paid,
          )
          shares = terms[sender.family]
          open.push(ModelDeposit { id: reply.int_at("id"), sender, from, to, paid, shares })
        }
        :arrival(sender, day) => {
          reply = send_back(dealers[sender.dealer], "{step}", "2027-02-0{day}", sender.part_number)
          returned.push(ModelCore { id: reply.int_at("id"), sender, part: sender, day })
        }
        :mistyped_arrival(sender) => {
          // That's before any sale.
          reply = send_back(dealers[sender.dealer], "{step}", "2017-02-01", sender.part_number)
          returned.push(ModelCore { id: reply.int_at("id"), sender, part: sender, day: 0 })
        }
        :correction(pick, day) => if not returned.is_empty() {
          edit core = returned[pick % returned.size]
          expect correct(core.id, "2027-02-0{day}").status()
            == if core.deposit is none { 200 } else { 409 }
          if core.deposit is none { core.day = day }
        }
        :part_correction(pick, part, day) => if not returned.is_empty() {
          edit core = returned[pick % returned.size]
          date = day.map(sent => "2027-02-0{sent}")
          expect correct(core.id, date, part.part_number).status()
            == if core.deposit is none { 200 } else { 409 }
          if core.deposit is none {
            core.part = part
            if day is some(sent) { core.day = sent }
          }
        }
        :inspection(pick, verdict) => if not returned.is_empty() {
          edit core = returned[pick % returned.size]
          expect inspect(core.id, verdict.name).status()
            == if core.verdict is none { 200 } else { 409 }
          core.verdict = core.verdict else verdict
        }
        :new_terms(sender, shares) => {
          set_terms(families[sender.family], 90, shares.damaged, shares.scrap)
          terms[sender.family] = shares
        }
      }

      model_match(edit returned, edit open)
    }

    for core in returned {
      stored = admin().get("/cores/{core.id}")
      expect stored.text_at("part_number") == core.part.part_number
      expect deposit_of(stored) == core.deposit?.id
      expect stored.json_at("refund_cents").to_int() == model_refund(core)
    }
  })
}
