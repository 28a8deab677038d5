// Rendered pages, of which the least recently used are dropped to stay within a size.
must only panic explicitly

import ./book { Page }
import ./helper { Image }

// `job` is the id of the job that made it, which says when the work began.
pub data Rendering { page: Page, job: Int, image: Image, is_unused_guess: Bool = false }

// Stands for one rendering. Once that has left the cache, it never comes back.
pub data Stamp { page: Page, job: Int }

pub type Cache {
  pub readonly max_bytes: Size,
  pub readonly renderings: List<Rendering> = [],  // The least recently used is first.
}
  claim @renderings.sum(kept => kept.image.size) <= @max_bytes

pub fn Cache.new(max_bytes: Size) -> Cache { Cache { max_bytes } }

pub fn Cache.has(self, page: Page) -> Bool { @renderings.any(kept => kept.page == page) }

pub fn Cache.stamp_of(self, page: Page) -> Stamp? {
  claim (result is not none) == @has(page)
  claim if result is some(stamp) {
    stamp.page == page and @renderings.any(kept => kept.page == page and kept.job == stamp.job)
  }

  Stamp { page, job: (try @renderings.first_where(kept => kept.page == page)).job }
}

// Returns the rendering as it was before this use.
pub fn Cache.use(edit self, page: Page) -> Rendering? {
  rendering = @renderings.remove(try @renderings.find_where(kept => kept.page == page))
  @renderings.push(Rendering { ..rendering, is_unused_guess: false })
  rendering
}

// A page that's larger than the whole cache isn't kept.
pub fn Cache.put(edit self, rendering: Rendering) {
  if rendering.image.size > @max_bytes { return }
  var free = @max_bytes - @renderings.sum(kept => kept.image.size)
  while free < rendering.image.size {
    invariant free == @max_bytes - @renderings.sum(kept => kept.image.size)

    free += @renderings.remove(0).image.size
  }

  @renderings.push(rendering)
}

pub fn Cache.drop_affected(edit self, edited: Page) {
  @renderings.retain(kept => not kept.page.is_affected_by(edited))
}
