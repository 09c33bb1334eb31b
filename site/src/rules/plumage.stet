// One animal's feathers. Only this file can change them, and only by `shed_next` and `grow`.
import json { Json }
import ./anatomy { Socket, socket_count }
import ./feather { Feather, Meal }
import ./molt_order { MoltOrder }

pub type Plumage {
  pub readonly order: MoltOrder,
  // There's an entry for each socket, so a socket has no room for a second feather.
  pub readonly feathers: List<Feather?>,
  // The turn in `order` that comes next. It's 0 between molts.
  pub readonly turn: Socket,
  // How many feathers each socket has shed.
  pub readonly times_shed: List<Int>,
  pub readonly molts_finished: Int,
}
  claim @feathers.size == socket_count and @times_shed.size == socket_count
  // No socket is ever skipped, or shed twice while another waits.
  claim every turn, socket in @order.sockets {
    @times_shed[socket] == @molts_finished + (if turn < @turn { 1 } else { 0 })
  }

pub Plumage is Json

// Every socket starts with the same feather, or with none for a hatchling.
pub fn Plumage.new(order: MoltOrder, feather: Feather?) -> Plumage {
  Plumage {
    order,
    feathers: List.filled(socket_count, feather),
    turn: 0,
    times_shed: List.filled(socket_count, 0),
    molts_finished: 0,
  }
}

// Drops the feather whose turn it is, and no other.
pub fn Plumage.shed_next(edit self) {
  spec due = old @order.sockets[@turn]
  claim @order == old @order and @turn == (old @turn + 1) % socket_count
  claim @feathers[due] is none
  claim every socket in 0..socket_count {
    socket == due or @feathers[socket] == (old @feathers)[socket]
  }

  socket = @order.sockets[@turn]
  @feathers[socket] = none
  @times_shed[socket] += 1
  @turn = (@turn + 1) % socket_count
  if @turn == 0 { @molts_finished += 1 }
}

// Whether `after` is what a week on this meal makes of `before`. A gap starts a feather, a growing
// feather gains one band, and a grown one stays as it is.
pub spec fn has_grown_on(meal: Meal, before: Feather?, after: Feather?) -> Bool {
  now = after else return false
  was = before else return now.bands == [meal]
  if was.bands.size == 3 { now == was } else { now.bands == was.bands + [meal] }
}

// Adds a week's growth in every socket that lacks a grown feather.
pub fn Plumage.grow(edit self, meal: Meal) {
  claim @order == old @order and @turn == old @turn
  claim every socket, before in old @feathers { has_grown_on(meal, before, @feathers[socket]) }

  // A grown feather stays just as it is, weak or sound, until it's shed.
  claim every socket, before in old @feathers {
    if not is_growing(before) { @feathers[socket] == before }
  }

  // A growing one ends up weak exactly if it was weak already, or this week was hungry.
  claim every socket, before in old @feathers {
    if is_growing(before) {
      @feathers[socket] is not none
        and is_weak(@feathers[socket]) == (is_weak(before) or meal == :lean)
    }
  }

  @feathers = @feathers.map(held => some(after_week(held, meal)))
}

fn after_week(held: Feather?, meal: Meal) -> Feather {
  feather = held else return Feather { bands: [meal] }
  if feather.is_grown() { feather } else { Feather { bands: feather.bands + [meal] } }
}

// An empty socket counts, since its new feather starts this week.
fn is_growing(held: Feather?) -> Bool { not (held?.is_grown() else false) }

fn is_weak(held: Feather?) -> Bool { held?.is_weak() else false }

pub fn Plumage.is_bare(self) -> Bool { @feathers.all(held => held is none) }

pub fn Plumage.growing_count(self) -> Int { @feathers.count(is_growing) }

pub fn Plumage.weak_count(self) -> Int { @feathers.count(is_weak) }
