// Lemmas about the space between drawn shapes, and that carry it over to the paths in a file.
part of strips

proof fn far_ones_are_apart(panel: Panel, first: Size, second: Size) {
  require first < second < panel.shapes.size
  require not bounds.are_within(
    Bounds.around(panel.shapes[first].corners),
    Bounds.around(panel.shapes[second].corners),
    panel.settings.safe_distance(),
  )
  claim rules.are_drawn_apart(panel, first, second)

  spec reach = panel.settings.least_wood + 4 + rules.taken_between(panel, first, second)
  prove every a in 0..panel.shapes[second].corners.size {
    every b in 0..panel.shapes[first].corners.size {
      not distance.are_near(
        edge_of(panel.shapes, second, a).segment,
        edge_of(panel.shapes, first, b).segment,
        reach,
      )
    }
  } by {
    spec later = edge_of(panel.shapes, second, a).segment
    spec earlier = edge_of(panel.shapes, first, b).segment
    if distance.are_near(later, earlier, reach) {
      distance.near_ones_overlap(later, earlier, reach)
    }
  }
}

// Outlines that are the safe distance apart keep the least wood between the tracks that follow
// them.
pub proof fn tracks_are_apart(panel: Panel, order: [Size], tracks: [Track]) {
  require rules.is_right(panel, order, tracks)
  require rules.is_drawn_apart(panel)
  claim rules.leaves_wood_between(panel, order, tracks)

  prove every later in 0..tracks.size {
    every earlier in 0..later {
      if not panel.shapes[order[earlier]].is_piercing
          and not panel.shapes[order[later]].is_piercing {
        rules.are_apart(
          tracks[earlier],
          tracks[later],
          panel.settings.cutter + panel.settings.least_wood,
        )
      }
    }
  } by {
    two_are_apart(panel, order[earlier], tracks[earlier], order[later], tracks[later])
  }
}

proof fn two_are_apart(panel: Panel, first: Size, one: Track, second: Size, other: Track) {
  require first != second and first < panel.shapes.size and second < panel.shapes.size
  require not panel.shapes[first].is_piercing and not panel.shapes[second].is_piercing
  require rules.is_drawn_apart(panel)
  require rules.follows(panel.shapes, first, one) and rules.follows(panel.shapes, second, other)
  claim rules.are_apart(one, other, panel.settings.cutter + panel.settings.least_wood)

  prove every a in 0..one.strokes.size {
    every b in 0..other.strokes.size {
      not distance.are_near(
        rules.stretch(one, a, a + 1),
        rules.stretch(other, b, b + 1),
        panel.settings.cutter + panel.settings.least_wood,
      )
    }
  } by {
    strokes_are_apart(
      panel,
      first,
      rules.stretch(one, a, a + 1),
      second,
      rules.stretch(other, b, b + 1),
    )
  }
}

proof fn strokes_are_apart(panel: Panel, first: Size, a: Segment, second: Size, b: Segment) {
  require first != second and first < panel.shapes.size and second < panel.shapes.size
  require not panel.shapes[first].is_piercing and not panel.shapes[second].is_piercing
  require rules.is_drawn_apart(panel)
  require rules.keeps_to(panel.shapes, first, a) and rules.keeps_to(panel.shapes, second, b)
  claim not distance.are_near(a, b, panel.settings.cutter + panel.settings.least_wood)

  spec shapes = panel.shapes
  spec reach = panel.settings.cutter + panel.settings.least_wood
  prove every i in 0..shapes[first].corners.size {
    every j in 0..shapes[second].corners.size {
      if rules.lies_along(a, edge_of(shapes, first, i).segment)
          and rules.lies_along(b, edge_of(shapes, second, j).segment) {
        not distance.are_near(a, b, reach)
      }
    }
  } by {
    spec under_a = edge_of(shapes, first, i)
    spec under_b = edge_of(shapes, second, j)
    if distance.are_near(a, b, reach) {
      distance.edge_is_near(under_a.segment, a, 2, b, reach)
      distance.edge_is_near(under_b.segment, b, 2, under_a.segment, reach + 2)
      distance.is_mutual(under_a.segment, under_b.segment, reach + 4)
    }
  }
}
