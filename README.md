# Gardens Over the Fence

A shared garden game, served over HTTP. SPEC.md describes it.
