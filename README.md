# The Coin That Comes Back

A shopping game of exact change, for the terminal. SPEC.md describes it.
