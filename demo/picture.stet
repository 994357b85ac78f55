// Draws a world with a pixel for each cell.

import wildfire { Cell, Extent, Forecast, Region, World }

data Color { red: F64, green: F64, blue: F64 }

fn rgb(red: F64, green: F64, blue: F64) -> Color { Color { red, green, blue } }

fn Color.toward(self, other: Color, share: F64) -> Color {
  rgb(
    @red + (other.red - @red) * share,
    @green + (other.green - @green) * share,
    @blue + (other.blue - @blue) * share,
  )
}

const white = rgb(255.0, 255.0, 255.0)
const water = rgb(60.0, 110.0, 165.0)
const soil = rgb(190.0, 160.0, 115.0)
const grass = rgb(165.0, 190.0, 95.0)
const pines = rgb(25.0, 90.0, 50.0)
const ash = rgb(40.0, 34.0, 32.0)
const flame = rgb(255.0, 235.0, 110.0)
const coals = rgb(225.0, 70.0, 15.0)
const smoke = rgb(215.0, 212.0, 208.0)
const danger = rgb(200.0, 30.0, 70.0)

fn color_of(cell: Cell) -> Color {
  if cell.is_burning() { return flame.toward(coals, F64(cell.burn_age) / 7.0) }
  land = if cell.planted > 0 {
    ash.toward(grass.toward(pines, F64(cell.planted) / 7.0), F64(cell.fuel) / F64(cell.planted))
  } else if cell.dampness == 7 {
    water
  } else {
    soil
  }

  land.toward(smoke, F64(cell.smoke) / 9.0)
}

pub type Picture { width: Extent, height: Extent, pixels: List<Color> }

pub fn Picture.new(width: Extent, height: Extent) -> Picture {
  Picture { width, height, pixels: List.filled(width * height, white) }
}

pub fn Picture.draw(edit self, world: World, region: Region) {
  world.each_cell(region, (point, cell) => { @pixels[point.y * @width + point.x] = color_of(cell) })
}

// The world as it is now, tinted where the fire may go.
pub fn Picture.of_forecast(world: World, forecast: Forecast) -> Picture {
  var picture = Picture(world.bounds().right, world.bounds().bottom)
  world.each_cell(world.bounds(), (point, cell) => {
    tint = if cell.fuel == 0 or cell.is_burning() { 0.0 } else { 0.7 * forecast.risk(point) }
    picture.pixels[point.y * picture.width + point.x] = color_of(cell).toward(danger, tint)
  })

  picture
}

pub fn Picture.outline(edit self, region: Region) {
  for y in region.top..region.bottom {
    for x in region.left..region.right {
      is_edge =
        x == region.left or x == region.right - 1 or y == region.top or y == region.bottom - 1
      if is_edge { @pixels[y * @width + x] = white }
    }
  }
}

// Lays out pictures of one size in rows.
pub fn sheet(panels: [Picture], columns: Extent) -> Picture {
  gap = 4
  (across, down) = (panels[0].width + gap, panels[0].height + gap)
  var whole = Picture(columns * across - gap, panels.size.ceil_div(columns) * down - gap)
  for i, panel in panels {
    for y in 0..panel.height {
      start = (i / columns * down + y) * whole.width + i % columns * across
      whole.pixels[start..start + panel.width].copy_from(panel.pixels.chunk(y, panel.width))
    }
  }

  whole
}

pub fn Picture.to_bmp(self) -> List<u8> {
  (file_header, info_header) = (14, 40)
  start = file_header + info_header
  var bytes = copy "BM".bytes
  for field in [start + 4 * @pixels.size, 0, start, info_header, @width, @height] {
    bytes.put_le32(u32(field))
  }

  bytes.put_le16(1)   // Planes.
  bytes.put_le16(32)  // Bits for each pixel.
  bytes.grow_to(start, 0)
  for y in reverse 0..@height {
    for color in @pixels.chunk(y, @width) {
      for channel in [color.blue, color.green, color.red, 255.0] {
        bytes.push(u8(channel.to_int_clamped(0, 255)))
      }
    }
  }

  bytes
}

test "a BMP file has its rows from the bottom up" {
  bytes = Picture { width: 1, height: 2, pixels: [water, ash] }.to_bmp()
  expect bytes.le32(2) == 62 and bytes.le32(10) == 54
  expect bytes[54..] == [32, 34, 40, 255, 165, 110, 60, 255]
}
