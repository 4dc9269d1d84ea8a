# Notes

## Open questions
1. **What should happen when an ex-coupon accrual comes to 0.00?** The spec wants the accrual rounded half to even, and also negative exactly when settlement is ex-coupon. Both can't hold for a tiny quantity, or for a 30/360 bond that settles on the 30th before a coupon on the 31st, which counts as no days. Such terms are refused (422 `rounds_to_zero`), since that's the only way to keep both rules. If the desk does make such trades, the second rule has to become "never positive".
2. **Is the ex-coupon period counted in calendar days?** It is here, since the spec gives no holiday calendar. A market that counts business days, as gilts do, will be off around weekends and holidays.
3. **Does the sign depend on whether the desk buys or sells?** Not here. The accrual is what the buyer pays the seller, so a trade has no side.

## Rules that must always hold
1. After any edit, a trade's entries add up to exactly one accrual, for its latest terms.
2. A cancelled trade's entries add up to zero.
3. An accrual is the interest by the bond's day count, in whole cents, rounded once and half to even.
4. An accrual is negative exactly when settlement falls inside an ex-coupon period.
5. Amendment numbers run from one without gaps.
6. No amendment or entry is ever changed or removed.
7. Only the desk's clerks, its admin and its booking system can change a trade, and nobody outside can read one.
