pub type Step = Int where -1 <= it <= 1

pub table Direction | dx: Step | dy: Step {
  north_west        | -1       | -1
  north             | 0        | -1
  north_east        | 1        | -1
  west              | -1       | 0
  east              | 1        | 0
  south_west        | -1       | 1
  south             | 0        | 1
  south_east        | 1        | 1
}
