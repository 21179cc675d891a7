// How the members of one group lead to those of another, or to each other.
pub type Wiring = unlinked | matching | next | from_first | to_first | rising | falling | complete

pub fn Wiring.links(self, a: Int, b: Int) -> Bool {
  match self {
    :unlinked => false
    :matching => a == b
    :next => a + 1 == b
    :from_first => a == 0
    :to_first => b == 0
    :rising => a < b
    :falling => a > b
    :complete => true
  }
}
