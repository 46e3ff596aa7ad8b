# Sharing a display case

An HTTP service on Postgres that finds which museum objects can share a display case. SPEC.md describes it.
