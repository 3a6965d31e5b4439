// A room's messages, in order. A room is copied for each packet that carries it, so copies share
// all but their latest messages. `==` doesn't look inside what two copies share.

// A chat message. The simulation needs to tell messages apart, but has no use for their words.
pub type PostId = Size

// The latest messages are frozen once there are this many.
const smallest_block = 256

// `push` is the only way to change a history, so nothing can drop or reorder its messages. Its
// blocks depend on its size alone, so histories with the same messages are equal.
pub type History {
  pub readonly size: Size = 0,
  earlier: Frozen<History>? = none,
  latest: List<PostId> = [],
}
  claim @size == @posts().size

pub spec fn History.posts(self) -> [PostId] {
  if @earlier is some(earlier) { earlier.posts() + @latest } else { @latest }
}

pub fn History.new() -> History {
  claim result.posts() == []

  History {}
}

pub fn History.push(edit self, post: PostId) {
  claim @posts() == old @posts() + [post]

  if @latest.size == smallest_block { @freeze() }
  @latest.push(post)
  @size += 1
}

// Blocks of one size are joined, or a long history would be too deep to compare or drop.
fn History.freeze(edit self) {
  claim @posts() == old @posts()

  var whole = replace(edit self, History {})
  while whole.earlier is some(before) and before.latest.size == whole.latest.size {
    whole = History {
      size: whole.size,
      earlier: before.earlier,
      latest: copy before.latest + whole.latest,
    }
  }

  self = History { size: whole.size, earlier: Frozen.of(whole) }
}

pub fn History.has_frozen_blocks(self) -> Bool { @earlier is not none }

// Compares every message, so its time grows with their number.
pub fn History.matches(self, posts: [PostId]) -> Bool {
  claim result == (@posts() == posts)

  if posts.size != @size { return false }
  start = @size - @latest.size
  if @earlier is some(earlier) and not earlier.matches(posts[..start]) { return false }
  @latest == posts[start..]
}
