# Echo Canceller Bench

An HTTP service where audio engineers try an echo canceller on their own recordings. SPEC.md says
what it does.
