// The tables that a run prints.
import unicode
import ./network { PacketCounts }
import ./ring { Position, Ring, ServerId }
import ./server { Server }
import ./stats { Histogram, Stats }

const max_bar_width = 30

// Lengths up to this have a row each. After that, each row's range is twice as wide as the last.
const max_single_length = 4

// Has a row for each server, going clockwise. `natural` is the load that it would have with no
// ceiling.
pub fn loads(servers: Map<ServerId, Server>) -> Text {
  ring = Ring(servers.keys())
  natural = natural_loads(servers, ring)
  var busiest = 0, top_ceiling = 0
  for _, server in servers {
    busiest = max(busiest, server.slots.hosted.size)
    top_ceiling = max(top_ceiling, server.slots.ceiling)
  }

  var rows: List<List<Text>> = [["server", "position", "natural", "rooms", "ceiling", "passed on"]]
  for id in ring.servers() {
    slots = servers[id].slots
    at_home = slots.hosted.keys().count(room => ring.home(room.position) == id)
    rows.push([
      "{id.number}",
      percent_of_circle(id.position),
      natural[id].with_commas(),
      slots.hosted.size.with_commas(),
      slots.ceiling.with_commas(),
      slots.waiting.size.with_commas(),
      bar(at_home, slots.hosted.size, slots.ceiling, top_ceiling),
    ])
  }

  average = F64(natural.values().sum()) / F64(servers.size)
  unbounded = natural.values().max() else panic("a ring has a server")
  unicode.format_table(rows, [:right; 6])
    + "The average load is {average.to_fixed(1)}, and the highest is {busiest.with_commas()}."
    + " With no ceiling it would be {unbounded.with_commas()}.\n"
}

// The same rows, for a script to read.
pub fn loads_as_csv(servers: Map<ServerId, Server>) -> Text {
  ring = Ring(servers.keys())
  natural = natural_loads(servers, ring)
  var csv = "server,natural,rooms,ceiling,passed_on"
  for id in ring.servers() {
    slots = servers[id].slots
    csv += "\n{id.number},{natural[id]},{slots.hosted.size},{slots.ceiling},{slots.waiting.size}"
  }

  csv
}

fn natural_loads(servers: Map<ServerId, Server>, ring: Ring) -> Map<ServerId, Int> {
  var natural = Map.of(servers.keys(), id => (id, 0))
  for _, server in servers {
    for room in server.slots.hosted.keys() { natural[ring.home(room.position)] += 1 }
  }

  natural
}

fn percent_of_circle(position: Position) -> Text {
  "{(100.0 * F64(position) / F64(u64.max_value())).to_fixed(1)}%"
}

// Draws # for rooms at home, + for rooms from elsewhere and . for free slots.
fn bar(at_home: Size, hosted: Size, ceiling: Size, top_ceiling: Size) -> Text {
  full = max(top_ceiling, max_bar_width)
  ends = [at_home, hosted, ceiling].map(count => count * max_bar_width / full)
  "#".repeat(ends[0]).pad_end(ends[1], '+').pad_end(ends[2], '.')
}

pub fn searches(stats: Stats) -> Text {
  columns = [stats.placements, stats.lookups]
  var rows: List<List<Text>> = [["servers visited", "new rooms", "messages"]]
  rows += histogram_rows(columns)
  rows.push(row("mean", columns.map(column => column.mean()?.to_fixed(2) else "-")))
  rows.push(row("longest", columns.map(column => column.longest().with_commas())))
  unicode.format_table(rows, [:right; 3])
}

pub fn moves(stats: Stats) -> Text {
  totals = counts_table([
    ("pushed onward by a lower ceiling", stats.evictions),
    ("pulled toward home", stats.pulls.total()),
    ("longest chain of pulls", stats.pulls.longest()),
  ])
  if stats.pulls.total() == 0 { return totals }

  var rows: List<List<Text>> = [["step in a chain", "pulls"]]
  rows += histogram_rows([stats.pulls])
  "{totals}\n{unicode.format_table(rows, [:right; 2])}"
}

// Servers are asked to leave in order of number, so that's the order of the rows.
pub fn drains(stats: Stats) -> Text {
  var rows: List<List<Text>> = [["server", "rooms", "seconds"]]
  for id, drain in stats.drains {
    left_at = drain.left_at else panic("every leave has finished")
    seconds = (left_at - drain.asked_at).float_seconds()
    rows.push(["{id.number}", drain.rooms.with_commas(), seconds.to_fixed(3)])
  }

  unicode.format_table(rows, [:right; 3])
}

pub fn traffic(stats: Stats, packets: PacketCounts) -> Text {
  counts_table([
    ("messages acknowledged", stats.acknowledged_posts),
    ("messages too late for a closed room", stats.refused_posts),
    ("packets sent", packets.sent),
    ("packets lost", packets.lost),
    ("packets cut off by a partition", packets.cut_off),
    ("packets duplicated", packets.duplicated),
  ])
}

fn counts_table(counts: [(Str, Size)]) -> Text {
  unicode.format_table(counts.map(((label, count)) => row(label, [count.with_commas()])), [
    :left,
    :right,
  ])
}

fn histogram_rows(columns: [Histogram]) -> List<List<Text>> {
  var rows = List<List<Text>>(), low = 1
  while columns.any(column => column.longest() >= low) {
    high = if low <= max_single_length { low } else { 2 * (low - 1) }
    label = if low == high { "{low}" } else { "{low}-{high}" }
    rows.push(row(label, columns.map(column => column.between(low, high).with_commas())))
    low = high + 1
  }

  rows
}

fn row(label: Str, take cells: List<Text>) -> List<Text> {
  cells.insert(0, label)
  cells
}
