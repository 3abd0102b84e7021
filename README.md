# peeler
Peels an undirected graph into nested cores and trusses. SPEC.md says what it's for.
