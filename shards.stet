// Gives each tenant a small set of workers that overlaps little with anyone else's, and says who
// would be cut off if some workers failed.

pub module
