// Helpers for the tests of where things are in the window.
import test_tabs { BoundingBox }

// It's measured in pixels from the window's top left corner.
pub data WindowPoint { x: F64, y: F64 }

pub fn middle(box: BoundingBox) -> WindowPoint {
  WindowPoint { x: box.x + box.width / 2.0, y: box.y + box.height / 2.0 }
}
