// Decides when to start, stop and restart a tree of workers.

pub module
