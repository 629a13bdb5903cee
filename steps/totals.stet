// Adds up the sizes that grow with the input, such as a page's height.

// This is over 500 million times the largest Length, and a few totals still add up within an Int.
pub const max_total = 1 << 60

pub type Total = Int where 0 <= it <= max_total

pub fn add(total: Total, more: Total) -> Total {
  claim result == total + more
  claim before too_large() { total + more > max_total }

  Total.of(total + more) else too_large()
}

// This is the package's only panic.
pub fn too_large() -> never { panic("the page's sizes add up to more than 2^60") }

expect add(max_total - 1, 1) == max_total
