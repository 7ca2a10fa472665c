part of walls

spec fn lacks_only_specks(bold: Scan, before: Scan, scan: Scan) -> Bool {
  bold.width == before.width and bold.height == before.height and every y in 0..bold.height {
    every x in 0..bold.width {
      bold.has_ink(x, y) == before.has_ink(x, y)
        or (before.has_ink(x, y) and has_lone_speck(scan, bold.width, bold.height, x, y))
    }
  }
}

spec fn lacks_only_dust(scan: Scan, before: Scan, side: Int) -> Bool {
  scan.width == before.width and scan.height == before.height and every y in 0..scan.height {
    every x in 0..scan.width {
      if scan.has_ink(x, y) { before.has_ink(x, y) } else { not is_line(before, side, x, y) }
    }
  }
}
