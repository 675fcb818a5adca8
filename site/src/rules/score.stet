// The figures by which one position of the pattern is better than another.

// `small_pieces` is 0 unless they're to be cured.
pub data Score { slivers: Int, small_pieces: Int, cut_backs: Int }

// The first figure that differs decides, and fewer is better.
pub Score is Ordered
