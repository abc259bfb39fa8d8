# The Snails' Endless Hem

A TCP server where players are snails, embroidering one twisted ribbon. SPEC.md has the idea.
