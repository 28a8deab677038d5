fn page(number: book.PageNumber) -> Page { Page { chapter: "optics", number } }

fn Cache.put_page(edit self, number: book.PageNumber, bytes: Size) {
  @put(Rendering { page: page(number), job: 0, image: Frozen.of(List.filled(bytes, u8(0))) })
}

fn Cache.numbers(self) -> List<Int> { @renderings.map(kept => Int(kept.page.number)).sorted() }

test "the least recently used pages make room for a new one" {
  var cache = Cache.new(30)
  for number in 1..=3 { cache.put_page(number, 10) }
  expect cache.numbers() == [1, 2, 3]

  expect cache.use(page(1)) is not none
  cache.put_page(4, 11)
  expect cache.numbers() == [1, 4]
}

test "a page that's larger than the cache pushes nothing out" {
  var cache = Cache.new(30)
  cache.put_page(1, 10)
  cache.put_page(2, 31)
  expect cache.numbers() == [1]
}
