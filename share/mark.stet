// What a plan does with one tree.

// A crop tree is kept too.
pub type Mark = kept | cut | crop

pub fn Mark.new(number: Int, cut: Set<Int>, starred: Set<Int>) -> Mark {
  if cut.has(number) { :cut } else if starred.has(number) { :crop } else { :kept }
}

// Pressing a tree's box or star again takes that mark back.
pub fn Mark.after_pressing(self, pressed: Mark) -> Mark {
  if self == pressed { :kept } else { pressed }
}
