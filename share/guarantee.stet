// The garden's guarantee.

// The percentage of a batch's seeds that the garden guarantees will come up.
pub type Guarantee = Int where 1 <= it <= 100, "Enter a whole percentage from 1 to 100."
