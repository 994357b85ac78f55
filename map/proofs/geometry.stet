part of geometry

proof fn moves_by_one(distance: Int, step: Int, steps: Int) {
  require steps > 0, -steps <= distance <= steps

  claim -1
    <= (2 * distance * step + steps).floor_div(2 * steps)
      - (2 * distance * (step - 1) + steps).floor_div(2 * steps)
    <= 1
}
