part of activity

pub proof fn tells_of_row(rows: u64, rim: Rim, cells: u64, x: Int, y: Int) {
  require has_bit(rows, y), rim.matches(y, cells), has_bit(cells, x)

  claim tells_of(of(rows, rim), x, y)
}
