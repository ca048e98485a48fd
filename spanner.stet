// Thins a weighted graph into a spanner: a subset of its edges in which no trip grows by more than
// a chosen factor.

pub module
