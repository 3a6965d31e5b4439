// What the nodes say to each other. Their rules rely on the links to deliver the messages from one
// node to another once each and in order, and assume nothing about how long that takes.
import ./history { PostId }
import ./ring { ServerId }
import ./room { Room, RoomId }

pub type GatewayId = Size

pub type Node = server(ServerId) | registry | gateway(GatewayId)

// Something that a user asked for. A room's id is opened only once.
pub data Request { gateway: GatewayId, room: RoomId, action: Action }

pub type Action = open | post(PostId) | close

// A request that's looking for its room, with the number of servers that it has been sent to.
pub data Search { request: Request, visits: Size = 1 }

pub fn Search.onward(self) -> Search { Search { ..self, visits: @visits + 1 } }

pub data Answer { search: Search, outcome: Outcome }

// `posted` acknowledges a message, and has its index in the room's history.
pub type Outcome = opened | posted(index: Size) | closed | no_such_room

pub type Message =
  | to_server(ServerId, ToServer)
  | to_registry(ToRegistry)
  | to_gateway(GatewayId, ToGateway)

pub fn Message.recipient(self) -> Node {
  match self {
    :to_server(id, _) => :server(id)
    :to_registry(_) => :registry
    :to_gateway(id, _) => :gateway(id)
  }
}

pub type ToServer =
  | search(Search)
  | overflow(Room)                   // from the predecessor, which has no slot for the room
  | forget(RoomId)                   // from the successor: a room that overflowed to it has closed
  | recall(RoomId, step: ChainStep)  // from the predecessor: a slot is kept for it nearer its home
  | hand_back(Room)                  // from the successor, in reply to a recall
  | ceiling(Size)
  | make_way(newcomer: ServerId)  // These four are the steps of a join, in joining.stet.
  | splice(newcomer: ServerId)
  | relay(newcomer: ServerId, Welcome)
  | welcome(Welcome)
  | roll_call  // from the registry, which gets `present` once the server has been welcomed
  | drain(gateways: Size)  // These five are the steps of a leave, in leaving.stet.
  | bypass(successor: ServerId)
  | unsplice(predecessor: ServerId)
  | resume(leaver: ServerId)
  | done

// A new server's neighbors, and the rooms that have overflowed past its position.
pub data Welcome {
  predecessor: ServerId,
  successor: ServerId,
  waiting: List<RoomId>,
  promised: List<RoomId>,
}

// A move's place in its chain. Step 2 fills the vacancy that step 1 left, and so on.
pub type ChainStep = Size

pub type ToRegistry =
  | open(Request)
  | closed
  | join(ServerId)
  | leave(ServerId)
  | present
  | gone(ServerId)

pub type ToGateway =
  | answer(Answer, sender: ServerId)
  | joined(ServerId)
  | left(ServerId)
  | roll_call

// What a node did, for the audit and the report. No node sees these.
pub type Event =
  | submitted(Request)
  | answered(Answer)
  | new_ceiling(Size)
  | passed(RoomId)
  | slot_kept(RoomId)
  | slot_given_up(RoomId)  // The room lost its slot before it arrived.
  | accepted(Room)
  | appended(RoomId, PostId)
  | departed(RoomId, Departure)
  | leaving(Milestone)

pub type Departure = closed | evicted | recalled(ChainStep)

// How far a server has got with leaving. `rooms` is how many it hosts as it starts to drain.
pub type Milestone = asked | draining(rooms: Size) | gone

// All that comes of a node's handling one message.
pub data Output { node: Node, messages: List<Message> = [], events: List<Event> = [] }

pub fn Output.tell(edit self, server: ServerId, take message: ToServer) {
  @messages.push(:to_server(server, message))
}

// Returns the server if this was the end of its leave, so that it can be switched off.
pub fn Output.server_that_left(self) -> ServerId? {
  if @node is :server(id) and @events.any(event => event is :leaving(:gone)) { id } else { none }
}
