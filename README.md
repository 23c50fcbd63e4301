# Skipping uploads with proof

An HTTP file store that skips repeat uploads after a spot check. SPEC.md describes it.
