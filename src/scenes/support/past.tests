// Generated sales and purchases, which give a family a past to forecast from.
import ./business { Business, Fate, meet_fate, open_business }
import ./calls { Person, add_person, close, deliver, order, receive, register, sell, take_back }
import ./days { day_at }
import ./draws { Sender }
import ./replies { core_ids }

pub type FewDays = Int where 0 <= it <= 6

// A sale, and its core. One whose delay would end after today is still out.
pub data PastSale { sender: Sender, days_ago: FewDays, lasts: FewDays, delay: FewDays, fate: Fate }
pub type PastSales = List<PastSale> where it.size <= 12

fn record_sale(dealer: Person, reference: Str, sale: PastSale) {
  (sold, part_number) = (-sale.days_ago, sale.sender.part_number)
  _ = sell(dealer, reference, day_at(sold), day_at(sold + sale.lasts), part_number)
  core = register(dealer, reference, part_number).int_at("id")
  if sale.fate == :still_out or sold + sale.delay > 0 { return }

  _ = receive(core, day_at(sold + sale.delay))
  meet_fate(core, sale.fate)
}

pub type Later = Int where 0 <= it <= 3
pub type DueIn = Int where -2 <= it <= 7

// A purchase of three cores that each have a fate, and of `later` more that haven't been delivered.
// At the end, a clerk asks to take back `mistyped` of its cores.
pub data PastPurchase {
  sender: Sender,
  due_in: DueIn,
  fates: [Fate; 3],
  later: Later,
  is_closed: Bool,
  mistyped: Later,
}

pub type PastPurchases = List<PastPurchase> where it.size <= 3

pub fn PastPurchase.undelivered(self) -> Int { @fates.count(fate => fate == :still_out) + @later }

pub fn PastPurchase.taken_back(self) -> Int {
  if @mistyped <= @fates.count(fate => fate == :ungraded) { @mistyped } else { 0 }
}

pub fn deliver_one(purchase: Int, fate: Fate) { meet_fate(core_ids(deliver(purchase, 1))[0], fate) }

fn record_purchase(reference: Str, purchase: PastPurchase) {
  PastPurchase { sender, due_in, fates, later, is_closed, mistyped } = purchase
  id = order(reference, fates.size + later, day_at(due_in), sender.part_number).int_at("id")
  for fate in fates.filter(fate => fate != :still_out) { deliver_one(id, fate) }

  if is_closed {
    expect close(id).status() == if purchase.undelivered() > 0 { 200 } else { 409 }
  }

  if mistyped > 0 {
    expect take_back(id, mistyped).status() == if purchase.taken_back() > 0 { 200 } else { 409 }
  }
}

// Opens a business, and records that past. Returns the pumps' family, and the two dealers that a
// `Sender` chooses from.
pub fn open_with_past(sales: [PastSale], bought: [PastPurchase]) -> (Int, List<Person>) {
  Business { pumps, ann, .. } = open_business()
  dealers: List<Person> = [ann, add_person("bo", "dealer")]
  for at, sale in sales { record_sale(dealers[sale.sender.dealer], "{at}", sale) }
  for at, purchase in bought { record_purchase("{at}", purchase) }
  (pumps, dealers)
}
