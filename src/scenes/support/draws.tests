// The small values that tests with generated inputs share.

pub type Few = Int where 1 <= it <= 4
pub type Pick = Int where 0 <= it <= 5
pub type SmallDay = Int where 1 <= it <= 4  // A day in February.
pub type Verdict = good | damaged | scrap

// Most steps are for one dealer and family, so that cores compete for deposits.
pub table Sender | dealer: Size | family: Int | part_number: Str {
  usual          | 0            | 0           | "P-100"
  again          | 0            | 0           | "P-100"
  other_pump     | 0            | 0           | "P-200"
  motor          | 0            | 1           | "M-7"
  other_dealer   | 1            | 0           | "P-100"
}
