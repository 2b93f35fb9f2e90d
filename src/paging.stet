// Cuts one page out of a ranking.

// How many of the best to find for this page. The last only shows whether there are more.
pub fn wanted(offset: Size, limit: Size) -> Size { offset + limit + 1 }

// Returns the page, and whether there are more after it.
pub fn cut<T>(ranked: [T], offset: Size, limit: Size) -> ([T], Bool) {
  rest = ranked[min(offset, ranked.size)..]
  (rest.first_items(limit), rest.size > limit)
}
