# How Stale It Was

`staleness` is a Stet package that measures how old the newest available information was at every
moment, and divides that age between slow production and slow delivery.
