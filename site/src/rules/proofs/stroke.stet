part of stroke

proof fn reads_middle_of(tracing: Tracing, spot: Int) {
  spec scan = tracing.scan
  spec sketch = tracing.sketch
  spec x = middle_x(sketch, scan.width, spot)
  spec y = middle_y(sketch, scan.height, spot)
  claim if 0 <= spot < sketch.size() and has_open_middle(scan, sketch, spot) {
    leads_to(scan, sketch, x, y, tracing.spot_at(x, y))
  }

  claim if is_in_patch(tracing.patches, spot) and has_sealed_middle(scan, sketch, spot) {
    tracing.spot_at(x, y) == spot
  }

  if 0 <= spot < sketch.size() {
    sides.has_its_middle(sketch, scan.width, scan.height, spot)
    prove keeps_to_its_side(scan, sketch, x, y, tracing.spot_at(x, y))
  }
}
