// The order in which an animal replaces its feathers, and how a chick inherits it.
import json { Json }
import ./anatomy { Socket, socket_count }

// Every socket has exactly one turn.
pub data MoltOrder { sockets: List<Socket> } where is_complete(sockets)
pub MoltOrder is Json

fn is_complete(sockets: [Socket]) -> Bool {
  sockets.size == socket_count
    and every socket in 0..socket_count { sockets.has(socket) }
    and every later in 0..sockets.size {
      every earlier in 0..later { sockets[earlier] != sockets[later] }
    }
}

pub spec fn MoltOrder.is_cross_of(self, first: MoltOrder, second: MoltOrder) -> Bool {
  any cut in 0..socket_count {
    @sockets[..cut] == first.sockets[..cut]
      and @sockets[cut..] == second.sockets.filter(socket => not first.sockets[..cut].has(socket))
  }
}

proof fn has_each_socket_once(sockets: [Socket]) {
  require is_complete(sockets)
  claim every socket: Socket { sockets.count_of(socket) == 1 }
}

proof fn reordering_is_complete(reordered: [Socket], sockets: [Socket]) {
  require is_complete(sockets) and is_permutation(reordered, sockets)
  claim is_complete(reordered)
}

// The cross is a reordering of the first order, so it's complete too.
proof fn crossing_is_complete(first: [Socket], second: [Socket], cut: Socket) {
  require is_complete(first) and is_complete(second)
  claim is_complete(first[..cut] + second.filter(socket => not first[..cut].has(socket)))

  // The parents have the same sockets, each in its own order.
  has_each_socket_once(first)
  has_each_socket_once(second)
  prove is_permutation(second, first)

  // So what's taken from the second is just what the opening leaves of the first.
  opening = first[..cut]
  filter_all(first[cut..], socket => not opening.has(socket))
  crossed = opening + second.filter(socket => not opening.has(socket))
  reordering_is_complete(crossed, first)
}

// A chick follows one parent for the first `cut` turns, and sheds the rest in the other's order.
pub fn inherit(first: MoltOrder, second: MoltOrder, cut: Socket) -> MoltOrder {
  claim result.sockets[..cut] == first.sockets[..cut]
  claim result.sockets[cut..]
    == second.sockets.filter(socket => not first.sockets[..cut].has(socket))
  claim result.is_cross_of(first, second)

  // Any two orders cross to one that gives every socket one turn.
  claim never panics

  opening = first.sockets[..cut]
  proof crossing_is_complete(first.sockets, second.sockets, cut)
  MoltOrder { sockets: opening + second.sockets.filter(socket => not opening.has(socket)) }
}

// One whole wing after another, which leaves an animal badly lopsided.
pub const wing_by_wing = MoltOrder {
  sockets: [0, 1, 2, 3, 4, 5, 6, 14, 15, 16, 17, 18, 7, 8, 9, 10, 11, 12, 13, 19, 20, 21, 22, 23],
}

// Left and right together, but all of the arms before the legs.
pub const in_pairs = MoltOrder {
  sockets: [6, 13, 5, 12, 4, 11, 3, 10, 2, 9, 1, 8, 0, 7, 18, 23, 17, 22, 16, 21, 15, 20, 14, 19],
}

// The long outer feathers of each wing in a run, and then the inner ones.
pub const tips_first = MoltOrder {
  sockets: [13, 12, 11, 10, 23, 22, 21, 6, 5, 4, 3, 18, 17, 16, 9, 8, 7, 20, 19, 2, 1, 0, 15, 14],
}
