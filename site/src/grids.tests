// Turns the chart's pixels into days and floors and back, for any site. Days are counted from 0,
// and floors from 1.
import test_tabs { BoundingBox, BrowserTab, css }

pub const plot_surface = ".plot .surface"

// Where the plot is, and how many days and floors it's drawn with.
pub data Grid { box: BoundingBox, days: Int, floors: Int }

pub fn grid_of(tab: BrowserTab) -> Grid {
  view_box = tab.attribute(css(".lines"), "viewBox") else panic("the lines have a viewBox")
  sizes = view_box.split(' ').list().filter_map(part => part.to_int())
  Grid { box: tab.bounding_box(css(".lines")), days: sizes[2], floors: sizes[3] }
}

// These give the pixel at which a day begins, and the one that's so many floors above the ground.
pub fn Grid.x_of(self, day: Int) -> F64 { @box.x + F64(day) / F64(@days) * @box.width }
pub fn Grid.y_of(self, height: F64) -> F64 { @box.y + (1.0 - height / F64(@floors)) * @box.height }

// The first and the last day that a box covers.
pub fn Grid.days_under(self, box: BoundingBox) -> (Int, Int) {
  day_width = @box.width / F64(@days)
  (steps_in(box.x - @box.x, day_width), steps_in(box.x + box.width - @box.x, day_width) - 1)
}

// The lowest and the highest floor that a box covers.
pub fn Grid.floors_under(self, box: BoundingBox) -> (Int, Int) {
  (above_ground, floor_height) = (@y_of(0.0) - box.y, @box.height / F64(@floors))
  (steps_in(above_ground - box.height, floor_height) + 1, steps_in(above_ground, floor_height))
}

fn steps_in(pixels: F64, step: F64) -> Int {
  (pixels / step).round().to_int() else panic("the plot has no size")
}

// Points at the middle of a day on a floor. The surface is the plot's, or one along its edge.
pub fn point(tab: BrowserTab, surface: Str, floor: Int, day: Int) {
  (grid, box) = (grid_of(tab), tab.bounding_box(css(surface)))
  across = (F64(day) + 0.5) / F64(grid.days)
  up = (F64(floor) - 0.5) / F64(grid.floors)
  tab.point_at(css(surface), across * box.width, (1.0 - up) * box.height)
}

pub fn drag(tab: BrowserTab, surface: Str, from: (Int, Int), to: (Int, Int)) {
  point(tab, surface, from.0, from.1)
  tab.pointer_down()
  point(tab, surface, to.0, to.1)
  tab.pointer_up()
}
