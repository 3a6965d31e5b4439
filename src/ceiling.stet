// How many rooms each server may have. The service has a slot for each open room, plus some slack,
// and deals them to the servers like cards. So when a room opens or closes, only a few ceilings
// change.

// The spare slots, as a percentage of the open rooms.
pub type Slack = u16

pub fn total_slots(rooms: Size, slack: Slack) -> Size {
  claim result >= rooms
  claim 100 * (result - 1) < rooms * (100 + slack) <= 100 * result

  (rooms * (100 + Int(slack))).ceil_div(100)
}

// Returns the ceiling of the server that's at `seat` in the order of the deal. It's at least 1, or
// the first few rooms would all have to travel to the first few seats.
pub fn share(slots: Size, servers: Size, seat: Size) -> Size {
  require seat < servers
  claim result == max(1, dealt(slots, servers, seat))

  // No ceiling is above the average number of slots, rounded up.
  claim result == 1 or (result - 1) * servers < slots

  max(1, (slots - seat).ceil_div(servers))
}

spec fn dealt(slots: Int, servers: Int, seat: Int) -> Int {
  if servers <= 0 { return 0 }
  slots / servers + if seat < slots % servers { 1 } else { 0 }
}

// The deal loses no slot, so between them the servers have space for every room.
pub proof fn every_slot_is_dealt(slots: Size, servers: Size) {
  require servers > 0
  claim range_list(0, servers).sum(seat => dealt(slots, servers, seat)) == slots

  dealt_to_first_seats(slots, servers, servers)
}

proof fn dealt_to_first_seats(slots: Size, servers: Size, seats: Size) {
  require servers > 0
  claim range_list(0, seats).sum(seat => dealt(slots, servers, seat))
    == seats * (slots / servers) + min(seats, slots % servers)

  if seats > 0 { dealt_to_first_seats(slots, servers, seats - 1) }
}

// The ceilings at one time. A seat that has no server yet has a ceiling of 0.
pub data Deal { slots: Size, servers: Size }

pub fn Deal.ceiling(self, seat: Int) -> Size {
  if 0 <= seat < @servers { share(@slots, @servers, seat) } else { 0 }
}

// When a seat is vacated, the servers after it each move up by one.
pub fn former_seat(seat: Size, vacated: Size?) -> Int {
  if vacated is some(gap) and seat >= gap { seat + 1 } else { seat }
}

// Lists the seats whose servers had other ceilings in an earlier deal, without visiting the rest.
pub fn Deal.changes_since(self, before: Deal, vacated: Size?) -> List<Size> {
  claim every seat: Size {
    result.has(seat)
      == (seat < @servers and @ceiling(seat) != before.ceiling(former_seat(seat, vacated)))
  }

  var seats = List<Size>(), first: Size = 0
  while first < @servers {
    former = former_seat(first, vacated)
    var end = min(@end_of_run(first), before.end_of_run(former) - (former - first))
    if vacated is some(gap) and first < gap { end = min(end, gap) }
    if @ceiling(first) != before.ceiling(former) {
      for seat in first..end { seats.push(seat) }
    }

    first = end
  }

  seats
}

// Seats have equal ceilings in three runs: those with an odd slot, the other servers, and the rest.
fn Deal.end_of_run(self, first: Int) -> Int {
  require 0 <= first < Int.max_value()
  claim result > first
  claim every seat in first..result { @ceiling(seat) == @ceiling(first) }

  if first >= @servers { return Int.max_value() }
  odd_slots = @slots % @servers
  if first < odd_slots { odd_slots } else { @servers }
}

expect total_slots(0, 25) == 0 and total_slots(8, 25) == 10 and total_slots(9, 25) == 12
expect [0, 1, 2, 3].map(seat => share(10, 4, seat)) == [3, 3, 2, 2]
expect [0, 1, 2, 3].map(seat => share(2, 4, seat)) == [1, 1, 1, 1]
