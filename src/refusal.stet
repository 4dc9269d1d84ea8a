// Why an accrual or a list of coupons can't be worked out, and how a caller is told.
import error

pub type Refusal = not_outstanding | holidays_missing(year: Int) | not_a_business_day

pub fn Refusal.to_error(self) -> error.Error {
  match self {
    :not_outstanding => error.new(
      422,
      "settlement must be on or after the bond's issue date, and before it matures",
      code: "not_outstanding",
    )
    :holidays_missing(year) => error.new(
      422,
      "the holidays for {year} haven't been entered in the bond's calendar",
      code: "holidays_missing",
    )
    :not_a_business_day => error.new(
      422,
      "settlement must be on a business day, by the bond's calendar",
      code: "not_a_business_day",
    )
  }
}
