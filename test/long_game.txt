Tick 500: 192850 cells burn
  1132 tiles are awake, 460940844 changed, 2269017138 drawn
  without the firebreak, 205355.25 cells of the view burn, and 8911.25 of the town
  with the firebreak, 202649.25 cells of the view burn, and 8625.5 of the town
Tick 1000: 370019 cells burn
  2428 tiles are awake, 2138455119 changed, 3788634889 drawn
  without the firebreak, 341675 cells of the view burn, and 4610.75 of the town
  with the firebreak, 341598 cells of the view burn, and 4610.75 of the town
Tick 1500: 442859 cells burn
  3298 tiles are awake, 4893004019 changed, 2801659397 drawn
  without the firebreak, 223476.25 cells of the view burn, and 9729.875 of the town
  with the firebreak, 222443.25 cells of the view burn, and 9729.875 of the town
