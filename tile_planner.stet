// Works out which tiles of an append-only log's hash tree a client has to fetch to build a proof.

pub module

must be proved
