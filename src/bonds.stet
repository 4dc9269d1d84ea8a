// The bonds that the desk trades. A bond's terms never change, since its trades' accruals rest on
// them.
import error
import format { Flat }
import json { Json }
import sql { Row }
import server/db { Page, Tx }
import server/http { Created, SignedIn }
import server/owned
import server/row_ids { Id }
import server/tables
import server/verbs { Verbs }
import ./access { Clerk }
import ./bond { Bond, Code, CouponYear }
import ./calendars
import ./coupons { Coupon }
import ./inputs { NoBody, NoQuery, Only }

pub fn add_routes(edit router: http.Router<Text>) {
  router.change("POST /bonds", add_bond)
  router.read("GET /bonds", list_bonds)
  router.query("GET /bonds/:code", show_bond)
  router.query("GET /bonds/:code/coupons", list_coupons)
  router.change("DELETE /bonds/:code", delete_bond)
}

pub type Bonds {}
Bonds is tables.Shared { name = "bond" }

pub Bonds is row_ids.Table {
  Key = Int
  fn column() -> row_ids.Column { Bonds.whole().ids_in("id") }
}

pub data Listed is Json, Row { id: Id<Bonds>, code: Code, terms: Flat<Bond> }

pub fn all() -> sql.Rows<Bonds> { Bonds.rows().read_only() }

// Finds a bond, and keeps it from being deleted until the commit.
pub fn hold(edit tx: Tx, code: Str) -> Listed? {
  tx.one<Listed>("select * from {Bonds.rows()} where code = {code} for key share")
}

data NewBond is Json { code: Code, terms: Flat<Bond> }

fn add_bond(_: Clerk, edit tx: Tx, _query: NoQuery, new: NewBond) -> Created<Listed> {
  terms = new.terms.value
  if terms.calendar is some(calendar) and not calendars.hold(edit tx, calendar) {
    fail error.new(422, "no calendar has that code", code: "unknown_calendar")
  }

  Created(
    tx.execute_one<Listed>("""
      insert into {Bonds.rows()}
        (code, coupon_rate, frequency, day_count, issue_date, maturity_date, coupon_day,
          ex_coupon_days, calendar)
      values (
        {new.code}, {terms.coupon_rate}, {terms.frequency}, {terms.day_count}, {terms.issue_date},
        {terms.maturity_date}, {terms.coupon_day}, {terms.ex_coupon_days}, {terms.calendar})
      on conflict (code) do nothing returning *
      """)
      else fail error.conflict("a bond already has that code", code: "code_taken")
  )
}

fn list_bonds(
  _: SignedIn<Text>,
  _query: Only<owned.Wanted<100>>,
  paging: owned.Wanted<100>,
) -> Page<Listed> {
  db.page<Listed>(Bonds.rows(), "code", paging.page())
}

fn find(edit tx: Tx, code: Str) -> Listed {
  error.found(tx.one<Listed>("select * from {Bonds.rows()} where code = {code}"))
}

fn show_bond(_: SignedIn<Text>, edit tx: Tx, _query: NoQuery, code: Code) -> Listed {
  find(edit tx, code)
}

data InYear is http.Query { year: CouponYear }
data Coupons is Json { items: List<Coupon> }

fn list_coupons(
  _: SignedIn<Text>,
  edit tx: Tx,
  _query: Only<InYear>,
  code: Code,
  wanted: InYear,
) -> Coupons {
  bond = find(edit tx, code).terms.value
  holidays = calendars.holidays_of(edit tx, bond.calendar)
  items = coupons.paid_in(bond, holidays, wanted.year) catch refusal { fail refusal.to_error() }
  Coupons { items }
}

// This frees the code of a bond that was entered wrongly. Once it has a trade, the foreign key
// refuses with 409.
fn delete_bond(_: Clerk, edit tx: Tx, _query: NoQuery, code: Code, _body: NoBody) {
  tx.must_change("delete from {Bonds.rows()} where code = {code}")
}
