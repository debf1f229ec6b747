// The form that lead is saved in, both in the portfolio and in a best window.
import ../leadwork/pegging { leading_of }
import ../window/grid { Across, Down, Point }
import ../window/leading { Leading }
import ../window/strip { Strip }

// A strip's two ends. It's a tuple so that its JSON is short, as in [0,40,30,0].
pub type SavedStrip = (Across, Down, Across, Down)

pub spec fn is_saved_form_of(saved: [SavedStrip], leading: Leading) -> Bool {
  saved == leading.strips.map(ends_of)
}

pub fn saved_form_of(leading: Leading) -> List<SavedStrip> { leading.strips.map(ends_of) }

// The lead is laid afresh, so it keeps its rules even if the saved text was edited by hand.
pub fn restored(saved: [SavedStrip]) -> Leading {
  // Lead that was kept comes back as it was, strip for strip.
  claim every kept: Leading {
    if is_saved_form_of(saved, kept) { result.strips == kept.strips }
  } by {
    ends_read_back(kept.strips)
  }

  leading_of(saved.filter_map(strip_with_ends))
}

fn ends_of(strip: Strip) -> SavedStrip { (strip.from.x, strip.from.y, strip.to.x, strip.to.y) }

fn strip_with_ends(ends: SavedStrip) -> Strip? {
  (x1, y1, x2, y2) = ends
  Strip.between(Point { x: x1, y: y1 }, Point { x: x2, y: y2 })
}

pub proof fn ends_read_back(strips: [Strip]) {
  claim strips.map(ends_of).filter_map(strip_with_ends) == strips
}
