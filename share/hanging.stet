// The ways that a gate can hang, and how far the ground rises under each. Left and right are as
// seen from the street.

pub type Level = Int where 0 <= it <= 2_000, "Enter whole millimeters, from 0 to 2,000."

pub type Way =
  | left_inward
  | left_outward
  | right_inward
  | right_outward
  | pair_inward
  | pair_outward

pub type Post = left | right

// The post that each of the gate's leaves hangs on.
pub table Way.posts(self) -> List<Post> {
  :left_inward or :left_outward   => [:left]
  :right_inward or :right_outward => [:right]
  :pair_inward or :pair_outward   => [:left, :right]
}

pub fn Way.is_outward(self) -> Bool { self is :left_outward | :right_outward | :pair_outward }
pub fn Way.is_pair(self) -> Bool { self is :pair_inward | :pair_outward }

// A rise is how far the highest ground under the swing is above the ground at the hinge post. For
// a pair it's from the left post, and covers both swings. It's none for a way that wasn't measured.
pub data Rises {
  left_inward: Level? = none,
  left_outward: Level? = none,
  right_inward: Level? = none,
  right_outward: Level? = none,
  pair_inward: Level? = none,
  pair_outward: Level? = none,
}
  where (left_inward is not none
      or left_outward is not none
      or right_inward is not none
      or right_outward is not none
      or pair_inward is not none
      or pair_outward is not none), "Enter the rise for at least one way."

pub fn Rises.under(self, way: Way) -> Level? {
  match way {
    :left_inward => @left_inward
    :left_outward => @left_outward
    :right_inward => @right_inward
    :right_outward => @right_outward
    :pair_inward => @pair_inward
    :pair_outward => @pair_outward
  }
}
