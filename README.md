# Flood Paths Aboard

An HTTP service on Postgres that follows the openings between a vessel's compartments, to find how
high water must rise to spread, and which repair helps most.
