// Joins consecutive captures of one long list, by finding where each tail matches the next head.

pub module
