# Spawn Lineage Ledger

An HTTP service that tracks mushroom cultures from plate to fruiting block. SPEC.md describes it.
