# Switched rack power strips

A TCP server that plays a pair of switched power strips. SPEC.md has the brief.
