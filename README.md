# standby

A Stet package that chooses where free ambulances should wait. SPEC.md describes it.
