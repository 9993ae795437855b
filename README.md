# Reshaping clinical decision tables

An HTTP service on Postgres for the authors of reminder rules. SPEC.md says what it's for.
