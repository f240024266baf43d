# flyby

Fits a sweep of a spacecraft's particle counts into one packet. SPEC.md describes it.
