# recut

An HTTP service on Postgres that splits, joins and trims animation shots, keeps every rendered frame
that's still usable, and repairs the render queue.
