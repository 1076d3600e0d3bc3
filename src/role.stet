// Each role may do all that the ones above it may. An account stores its role's `rank`.
pub table Role | rank: Int {
  grower       | 0
  agronomist   | 1
  office       | 2
  admin        | 3
}
