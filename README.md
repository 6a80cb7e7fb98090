# tile_planner
Works out which tiles of an append-only log's hash tree a client has to fetch to build an inclusion or consistency proof.
