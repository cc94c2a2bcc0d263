# supervision

A Stet package that decides when to start, stop and restart a tree of workers.
