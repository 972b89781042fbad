import ./layout { layout_for }

test "the mesh runs past the frame in any window that's at most 2.5 times as long as it's short" {
  for short in 100..2200 by 7 {
    for long in short..=short * 5 / 2 by 13 {
      for (width, height) in [(short, long), (long, short)] {
        picked = layout_for(width, height)
        margin = picked.camera.margin(picked.frame(point(F64(width), F64(height))))
        overhang = Overhang.covering(margin)

        // A corner of the mesh strays by up to 16.5 from its place in the grid.
        expect F64(overhang.columns) * cell - 16.5 >= margin.x
        expect F64(overhang.rows) * cell - 16.5 >= margin.y
      }
    }
  }
}
