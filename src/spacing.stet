// Decides which shapes clash, with themselves or with each other. Cuts that run into each other
// could free wood that no bridge holds, and those that nearly do leave too little.
import ./design
import ./geometry { Reach }
import ./layout { Layout }
import ./necks
import ./problems { Problem }
import ./rules
import ./strips
import ./touches

// Looks for a place that would be left with no wood, by a search that's given how much wood to ask
// for. It's tried as the shapes are drawn, and then with what the cuts may take by straying. The
// second doesn't cover the first, since a wider cut clears chips that a narrower one frees.
fn place_with_no_wood<T>(search: fn(Reach) -> T?) -> T? { search(0) else search(design.straying) }

fn clash_between(layout: Layout, first: Size, second: Size) -> Problem? {
  proved require first < second < layout.panel.shapes.size
  claim if result is none { rules.are_drawn_apart(layout.panel, first, second) }

  thin = try strips.find(layout, first, second, layout.panel.settings.safe_wood())
  match place_with_no_wood(wood => strips.find(layout, first, second, wood)) {
    some(along) => :too_close(first, second, along)
    none => :thin_strip(first, second, thin)
  }
}

pub spec fn has_found_no_neck() -> Bool {
  every necks.find returned neck { neck is none }
}

fn clash_within(layout: Layout, id: Size) -> Problem? {
  claim if result is none { has_found_no_neck() }

  if touches.find(layout.borders[id]) is some(along) { return :touches_itself(id, along) }

  // The cutter doesn't reach a piercing's stalks, so they can only be thin.
  if not layout.panel.shapes[id].is_piercing
      and place_with_no_wood(wood => necks.find(layout, id, wood)) is some(corner) {
    return :neck(id, corner)
  }

  :thin_neck(id, try necks.find(layout, id, layout.panel.settings.safe_wood()))
}

// Returns a shape's clashes with the later ones, in order.
fn clashes_after(layout: Layout, first: Size) -> List<Problem> {
  proved require first < layout.panel.shapes.size
  claim if result.is_empty() {
    every second in first + 1..layout.panel.shapes.size {
      rules.are_drawn_apart(layout.panel, first, second)
    }
  }

  later = strips.shapes_to_compare(layout, first)
  var found = List<Problem>()
  for at, second in later {
    invariant if found.is_empty() {
      every done in 0..at { rules.are_drawn_apart(layout.panel, first, later[done]) }
    }

    if clash_between(layout, first, second) is some(clash) { found.push(clash) }
  }

  found
}

// Returns at most one clash for each shape or pair of them.
pub fn clashes(layout: Layout) -> List<Problem> {
  claim if result.is_empty() { rules.is_drawn_apart(layout.panel) }
  claim if result.is_empty() { has_found_no_neck() }

  var found = List<Problem>()
  for id in 0..layout.panel.shapes.size {
    invariant if found.is_empty() {
      every first in 0..id {
        every second in first + 1..layout.panel.shapes.size {
          rules.are_drawn_apart(layout.panel, first, second)
        }
      }
    }

    if clash_within(layout, id) is some(clash) { found.push(clash) }
    found.append(clashes_after(layout, id))
  }

  found
}
