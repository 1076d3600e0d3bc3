pub const agronomist_rank = 1

// Each role may do all that the ones before it may. An account stores its role's `rank`.
pub table Role | rank: Int {
  grower       | 0
  agronomist   | agronomist_rank
  office       | 2
  admin        | 3
}
