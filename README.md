# scheduling
A kernel core that swaps scheduling policies while tasks keep running. SPEC.md describes it.
