// Comparing the boxes that things take up on the screen.
import test_tabs { BoundingBox }

pub fn bottom(box: BoundingBox) -> F64 { box.y + box.height }

pub fn right(box: BoundingBox) -> F64 { box.x + box.width }

pub fn is_inside(inner: BoundingBox, outer: BoundingBox) -> Bool {
  outer.x <= inner.x
    and right(inner) <= right(outer)
    and outer.y <= inner.y
    and bottom(inner) <= bottom(outer)
}

pub fn fits_window(box: BoundingBox, width: F64, height: F64) -> Bool {
  is_inside(box, BoundingBox { x: 0.0, y: 0.0, width, height })
}
