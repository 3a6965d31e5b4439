// All the nodes of the service, with no network between them. Each call runs one node, and returns
// what that node sent, for the caller to carry.
import ./ceiling { Slack }
import ./gateway { Gateway }
import ./protocol { Message, Output, Request }
import ./registry { Registry }
import ./ring { Ring, ServerId }
import ./server { Server }

pub type Cluster {
  pub readonly servers: Map<ServerId, Server>,
  registry: Registry,
  gateways: List<Gateway>,
}

pub fn Cluster.new(
  servers: [ServerId],
  gateways: Size,
  slack: Slack,
  takes_shortcuts: Bool = false,
) -> Cluster {
  ring = Ring(servers)
  Cluster {
    servers: Map.of(
      servers,
      id => (id, Server(id, ring.predecessor(id), ring.successor(id), ceiling: 0)),
    ),
    registry: Registry(servers, gateways, slack),
    gateways: List.filled(gateways, Gateway(servers, takes_shortcuts)),
  }
}

pub fn Cluster.submit(self, request: Request) -> Output {
  var out = Output { node: :gateway(request.gateway) }
  @gateways[request.gateway].submit(request, edit out)
  out
}

pub fn Cluster.start_server(edit self, id: ServerId) -> Output {
  require not @servers.has(id)

  @servers[id] = Server.newcomer(id)
  Output { node: :server(id), messages: [:to_registry(:join(id))] }
}

// The request follows the server's `join` on the same link, so the registry knows of it by then.
pub fn Cluster.ask_to_leave(self, id: ServerId) -> Output {
  require @servers.has(id)

  Output { node: :server(id), messages: [:to_registry(:leave(id))], events: [:leaving(:asked)] }
}

// Whatever the server still holds goes with it.
pub fn Cluster.switch_off(edit self, id: ServerId) -> Server {
  @servers.swap_remove(id) else panic("a server is switched off only once")
}

pub fn Cluster.deliver(edit self, take message: Message) -> Output {
  var out = Output { node: message.recipient() }
  match take message {
    :to_server(id, body) => @servers[id].handle(body, edit out)
    :to_registry(body) => @registry.handle(body, edit out)
    :to_gateway(id, body) => @gateways[id].handle(body, edit out)
  }

  out
}
