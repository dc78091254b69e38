# Forecast Lashing Rechecks

An HTTP service on Postgres that stores voyages' stows, and rechecks the forces on their stacks
whenever a new sea-state forecast arrives.
