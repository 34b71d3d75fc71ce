// The part of the plane that a window or a panel takes up.

import ./border { Border }
import ./nearby { Nearby }
import ./plane { Place, Point, Window, Zonogon }

pub type Extent = window(Window) | border(read Border)

pub fn Extent.bounds(self) -> Window {
  match self {
    :window(window) => window
    :border(border) => border.bounds()
  }
}

// Whether it reaches into a shape by more than rounding could account for. A sliver counts.
pub fn Extent.meets_inside(self, shape: Zonogon) -> Bool {
  match self {
    :window(window) => shape.overlaps(window)
    :border(border) => Nearby(border, shape).enters(shape) or border.contains(shape.center)
  }
}

// Whether it meets a shape's inside or its outline, or may do but for rounding.
pub fn Extent.touches(self, shape: Zonogon) -> Bool {
  match self {
    :window(window) => shape.touches(window)
    :border(border) => Nearby(border, shape).touches(shape) or border.contains(shape.center)
  }
}

pub fn Extent.place_of(self, bounds: Window) -> Place {
  match self {
    :window(window) => plane.place_in(window, bounds)
    :border(border) => {
      if border.meets(bounds) { return :on_border }
      if border.contains(Point { x: bounds.left, y: bounds.bottom }) { :inside } else { :outside }
    }
  }
}
