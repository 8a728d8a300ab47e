// Tells a tap that marks a tree on the map from the second half of a double tap, or a double click.
import ./marks { Tick }

pub const double_tap_time = 500ms

// These are events' time stamps.
pub fn is_quick(earlier: F64, later: F64) -> Bool { later - earlier <= F64(double_tap_time.ms()) }

// `tree` is the one that was tapped, with the mark that it had, or none for bare ground.
pub data Tap { tree: Tick?, time: F64 }

// The map zooms at any two quick taps that are close together, even if they're on different trees.
// So that only settles it if one of them missed.
pub fn is_double(first: Tap, second: Tap, has_zoomed: Bool, click_count: Int) -> Bool {
  (some(one), some(other)) = (first.tree, second.tree) else return has_zoomed

  // Someone may have set their computer to allow a slower double click.
  one.number == other.number and (is_quick(first.time, second.time) or click_count > 1)
}
