# Safe Override Range Cache

An HTTP service on Postgres that reports how far an operator may turn the feed and spindle override knobs, for a part program on a machine.
