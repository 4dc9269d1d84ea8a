# accruals

An HTTP service on Postgres that keeps bond trades, their amendments and the interest accrued on them. SPEC.md says what it's for, and NOTES.md has its rules.
