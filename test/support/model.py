"""A plain model of accruals and entries, which shares nothing with the server. It lists every
coupon, and works in exact fractions."""
import calendar
from datetime import date, timedelta
from decimal import Decimal
from fractions import Fraction

MONTHS = {"annual": 12, "semiannual": 6, "quarterly": 3, "monthly": 1}
DAY_COUNTS = ["actual_actual", "actual_365", "actual_360", "thirty_360", "thirty_e_360"]


def day_in(year, month, day):
    return date(year, month, min(day, calendar.monthrange(year, month)[1]))


def coupons(bond):
    dates = [bond["maturity_date"]]
    while dates[-1] > bond["issue_date"]:
        year, month = divmod(dates[-1].year * 12 + dates[-1].month - 1 - MONTHS[bond["frequency"]], 12)
        dates.append(day_in(year, month + 1, bond["coupon_day"]))
    return dates


def years_between(bond, start, end, period):
    actual, kind = (end - start).days, bond["day_count"]
    if kind == "actual_actual":
        return Fraction(actual, period.days) * Fraction(MONTHS[bond["frequency"]], 12)
    if kind in ("actual_365", "actual_360"):
        return Fraction(actual, int(kind[-3:]))
    first, last = start.day, end.day
    if first == 31:
        first = 30
    if last == 31 and (first == 30 or kind == "thirty_e_360"):
        last = 30
    return end.year - start.year + Fraction(end.month - start.month, 12) + Fraction(last - first, 360)


# The model knows all of each calendar's holidays, and the server only those of the years entered.
HOLIDAYS, ENTERED = {}, {}


def is_business_day(bond, day):
    return day.weekday() < 5 and day not in HOLIDAYS[bond["calendar"]]


def period_of(bond, day):
    dates = coupons(bond)
    return max(each for each in dates if each <= day), min(each for each in dates if each > day)


def ex_coupon_date(bond, coupon):
    count = bond["ex_coupon_days"]
    if count == 0:
        return None
    if "calendar" not in bond:
        return coupon - timedelta(count)
    previous, _ = period_of(bond, coupon - timedelta(1))
    earlier = [coupon - timedelta(back) for back in range(1, (coupon - previous).days)]
    business_days = [day for day in earlier if is_business_day(bond, day)]
    return business_days[count - 1] if len(business_days) >= count else previous + timedelta(1)


def missing_years(bond, *days):
    return sorted({day.year for day in days} - ENTERED[bond["calendar"]]) if "calendar" in bond else []


def exact_interest(bond, quantity, day):
    """Returns the interest before it's rounded, and whether settlement is ex-coupon."""
    last, coming = period_of(bond, day)
    is_ex_coupon = day >= (ex_coupon_date(bond, coming) or coming)
    if is_ex_coupon:
        years = -years_between(bond, day, coming, coming - last)
    else:
        years = years_between(bond, max(last, bond["issue_date"]), day, coming - last)
    return quantity * Fraction(str(bond["coupon_rate"])) / 100 * years, is_ex_coupon


def expected(bond, quantity, day):
    """Returns the accrual, or the code of the refusal."""
    if not bond["issue_date"] <= day < bond["maturity_date"]:
        return "not_outstanding"
    if missing_years(bond, day, period_of(bond, day)[1]):
        return "holidays_missing"
    if "calendar" in bond and not is_business_day(bond, day):
        return "not_a_business_day"
    interest, _ = exact_interest(bond, quantity, day)
    return Decimal(round(interest * 100)) / 100  # Python rounds half to even.


def kind_of(bond, quantity, day):
    """Sorts the drawn terms, to show that each kind was tried."""
    amount = expected(bond, quantity, day)
    if isinstance(amount, str):
        return amount
    interest, is_ex_coupon = exact_interest(bond, quantity, day)
    if not is_ex_coupon:
        return "with the coupon"
    return "negative" if amount < 0 else "no days" if interest == 0 else "half a cent or less"


def expected_entries(bond, versions, is_cancelled):
    """`versions` has the terms as they were booked, and then as each amendment left them."""
    def entry(event, number, kind, terms):
        amount = expected(bond, terms["quantity"], terms["settlement_date"])
        return (event, number, kind, *shown(terms), amount if kind == "accrual" else -amount)

    entries = [entry("booking", "", "accrual", versions[0])]
    for number, (before, after) in enumerate(zip(versions, versions[1:]), 1):
        entries.append(entry("amendment", str(number), "reversal", before))
        entries.append(entry("amendment", str(number), "accrual", after))
    if is_cancelled:
        entries.append(entry("cancellation", "", "reversal", versions[-1]))
    return entries


def shown(terms):
    return int(terms["quantity"]), Decimal(str(terms["price"])), str(terms["settlement_date"])
