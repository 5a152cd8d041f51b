# Cleanup zones

An HTTP service, on Postgres, for cleaning up a festival site. SPEC.md says what it's for.
