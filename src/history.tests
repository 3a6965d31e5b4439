test "a history matches a plain list, and its copies don't change as it grows" (bursts: [u8; 12]) {
  var history = History(), posts = List<PostId>(), copies = List<(History, Size)>()
  for burst in bursts {
    for post in posts.size..(posts.size + burst) {
      history.push(post)
      posts.push(post)
    }

    copies.push((history, posts.size))
  }

  for (kept, size) in copies { expect kept.size == size and kept.matches(posts[..size]) }
}

fn History.blocks(self) -> List<Size> { (@earlier?.blocks() else []) + [@latest.size] }

test "a long history has few blocks, and a copy shares all but a small one" {
  var history = History()
  for post in 0..100_000 { history.push(post) }
  expect history.blocks() == [65_536, 32_768, 1024, 512, 160]
}
