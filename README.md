# serialring

A reader for a ring that serial hardware fills without stopping. SPEC.md describes it.
