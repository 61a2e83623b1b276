import ./postures { Pose }
import ./shapes { bounds_of, silhouette_of, whole }
import ./staging { Mark }

test "everyone stands on the ground unless they jump, and is narrow enough to cut around" {
  for who in Relative.all {
    for pose in Pose.all {
      bounds = bounds_of(body_of(who, pose.posture()))
      if pose == :jumping { expect bounds.bottom < -5.0 } else { expect bounds.bottom.abs() < 2.0 }
      expect bounds.width() < 90.0 and 40.0 < bounds.height() < 130.0
    }
  }
}

// A line from a point inside a shape, out to the right, crosses its outline an odd number of times.
fn is_inside(shape: Shape, spot: Point) -> Bool {
  var crossings = 0
  for i, from in shape.corners {
    to = shape.corners[(i + 1) % shape.corners.size]
    if (from.y < spot.y) == (to.y < spot.y) { continue }
    if from.toward(to, (spot.y - from.y) / (to.y - from.y)).x > spot.x { crossings += 1 }
  }

  crossings % 2 == 1
}

fn cell_at(spot: Point) -> (Int, Int) { (whole(spot.x.floor()), whole(spot.y.floor())) }

// The cells whose middles are in a shape, and those within `slack` of a walk round its outline.
fn cells_touched(shapes: [Shape], slack: F64) -> Set<(Int, Int)> {
  var cells = Set<(Int, Int)>()
  for shape in shapes {
    bounds = bounds_of([shape])
    for row in whole(bounds.top) - 1..=whole(bounds.bottom) {
      for column in whole(bounds.left) - 1..=whole(bounds.right) {
        if is_inside(shape, point(F64(column) + 0.5, F64(row) + 0.5)) {
          _ = cells.add((column, row))
        }
      }
    }

    for i, from in shape.corners {
      to = shape.corners[(i + 1) % shape.corners.size]
      steps = whole(from.distance_to(to) * 10.0) + 1
      for step in 0..steps {
        spot = from.toward(to, F64(step) / F64(steps))
        for across in [-slack, slack] {
          for down in [-slack, slack] { _ = cells.add(cell_at(spot.moved(across, down))) }
        }
      }
    }
  }

  cells
}

test "everyone's silhouette has the cells that their shapes touch, in every pose, and no others" {
  set_time_limit(120s)
  for who in Relative.all {
    for i, pose in Pose.all {
      mark = Mark { spot: point(300.137, 230.291 + 37.3 * F64(i)), is_facing_left: i % 2 == 0 }
      shapes = mark.shapes(who, pose.posture())
      var counted = Set<(Int, Int)>()
      for span in silhouette_of(shapes) else panic("they're off the picture") {
        for column in span.from..span.to { _ = counted.add((column, span.row)) }
      }

      nearly_touched = cells_touched(shapes, 0.06)
      for cell in cells_touched(shapes, 0.0) { expect counted.has(cell) }
      for cell in counted { expect nearly_touched.has(cell) }
    }
  }
}
