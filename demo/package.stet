stet 55

// The demo is a project of its own, as a user's would be. To run it, say
// `stet add .. logs/tile_planner` in this folder, and then `stet run`.
