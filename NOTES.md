# Notes

## Open questions
SPEC.md is a short brief. These are the choices that its owner is most likely to want changed.

- **Is a removal passed on?** Here it isn't. Only accusations and refutations travel, and each node
  removes a peer when its own deadline passes. So one sick node can't order a removal, and a crash
  is reported once for each survivor.
- **Is a removal final?** Here it isn't. A higher counter brings a removed node back, since a
  refutation "always" cancels an older suspicion.
- **Does health change a suspicion's deadline?** Here it only stretches probes. Otherwise getting
  better would shorten a deadline, which only distinct accusers may do.

## Rules that must always hold
1. A suspicion's deadline shortens only for distinct accusers, however often one repeats itself.
2. A refutation with a higher counter always cancels an older suspicion.
3. A node's worsening health never shortens its probe timeout.
4. Nobody is removed without an accuser, or before the deadline to refute has passed.
5. One overloaded machine doesn't make the healthy ones remove each other.
6. A crashed node is removed in the end by every node that keeps running.
7. The same script and seed always give the same report.
