// What a plan does with one tree.

// A crop tree is kept too.
pub table Mark | label: Str {
  kept         | "Keep"
  cut          | "Cut"
  crop         | "Crop"
}

pub fn Mark.new(number: Int, cut: Set<Int>, starred: Set<Int>) -> Mark {
  if cut.has(number) { :cut } else if starred.has(number) { :crop } else { :kept }
}

// Pressing a tree's box or star again takes that mark back.
pub fn Mark.after_pressing(self, pressed: Mark) -> Mark {
  if self == pressed { :kept } else { pressed }
}
