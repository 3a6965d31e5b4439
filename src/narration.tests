import ./bench { Change, DeliveriesPerChange, churn }
import ./room { RoomId }

// A room's priority and number, which sort as its rank does.
type Rank = (Int, Int)

fn ranks(ids: [RoomId]) -> Set<Rank> { Set.of(ids.map(id => (id.priority, id.number))) }

// What someone who has only the trace knows of one server.
data Reader { ceiling: Int = 0, hosted: Set<Rank> = Set(), kept: Set<Rank> = Set() }

fn Reader.load(self) -> Int { @hosted.size + @kept.size }

fn Reader.read(edit self, line: Str) {
  // The first number is the server's. The time doesn't parse, because of its unit.
  numbers = line.words().filter_map(word => word.trim_chars(ascii_set("),")).to_int())
  if line.contains("has a ceiling of") {
    @ceiling = numbers[1]
    return
  }

  if line.ends_with("starts to drain") { return }
  if line.ends_with("leaves") {
    expect @ceiling == 0 and @load() == 0
    return
  }

  room = (numbers[2], numbers[1])
  is_too_full = @load() > @ceiling
  if is_too_full { expect room == (@hosted.keys() + @kept.keys()).max() }

  if line.contains("keeps a slot for") {
    expect @kept.add(room) and @load() <= @ceiling
  } else if line.contains("gives up its slot for") {
    expect @kept.swap_remove(room)
  } else if line.contains("accepts") {
    _ = @kept.swap_remove(room)
    expect @hosted.add(room) and @load() <= @ceiling
  } else if not line.contains("passes on") {
    expect ["closes", "pushes", "hands back"].any(verb => line.contains(verb))
    expect @hosted.swap_remove(room)
  }
}

test "the trace alone tells which rooms each server hosts or keeps a slot for" (
  changes: [(Change, DeliveriesPerChange); 270],
) {
  var readers = Map<Text, Reader>()
  churn(changes, (server, _, out) => {
    for text in out.events.filter_map(event => line(0s, out.node, event)) {
      readers.get_or_insert(text.words().list()[2], Reader {}).read(text)
    }

    reader = readers.get("{server.id.number}") else Reader {}
    expect reader.hosted == ranks(server.slots.hosted.keys())
    expect reader.kept == ranks(server.slots.kept.keys())
  })
}
