// What a returned core earns.
import json { Json }
import sql { Row }

pub type Percent = Int where 0 <= it <= 100

// Up to ten billion in whole units, which JavaScript clients still read exactly.
pub type Cents = Int where 0 <= it <= 1_000_000_000_000

pub type Grade = good | damaged | scrap
pub Grade is Json
pub Grade is Row

// What a dealer paid, and the terms that they paid it on.
pub data Payment is Row {
  paid_cents: Cents,
  damaged_refund_percent: Percent,
  scrap_refund_percent: Percent,
}

pub fn refund(payment: Payment, grade: Grade) -> Int {
  claim 0 <= result <= payment.paid_cents
  claim if grade == :good { result == payment.paid_cents }

  // Any other core earns its share, and rounding costs the dealer less than a cent.
  claim if grade == :damaged {
    0 <= payment.paid_cents * payment.damaged_refund_percent - result * 100 < 100
  }

  claim if grade == :scrap {
    0 <= payment.paid_cents * payment.scrap_refund_percent - result * 100 < 100
  }

  percent = match grade {
    :good => 100
    :damaged => payment.damaged_refund_percent
    :scrap => payment.scrap_refund_percent
  }

  payment.paid_cents * percent / 100
}
