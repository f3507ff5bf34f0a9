// Chooses who sits with whom in one round. Guests are numbered from 0.
//
// Pairing each guest with the first free stranger can strand the last few with people they've
// already met. So this looks at the whole room at once, as a matching in a graph.
import graph

// The lower number comes first.
pub type Pair = (Int, Int)

pub data Room {
  queue: List<Int>,       // every guest, starting with the one who most deserves a seat
  strangers: List<Pair>,  // those who haven't met
  tables: Int,
}

// Fills as many tables as possible. A guest is only left out if seating them would cost the seat of
// someone who is ahead of them in the queue.
pub fn pair_up(room: Room) -> List<Pair> {
  fairest = fairest_pairs(room)
  round_robin_for(room, seated_in(fairest)) else fairest
}

// Fills as many tables as possible, with no regard for the queue.
pub fn fullest_pairs(room: Room) -> List<Pair> {
  var pairs = largest_matching(room.queue.size, room.strangers)
  pairs.truncate(min(pairs.size, room.tables))
  pairs
}

// Goes down the queue, and promises each guest a seat if that breaks no earlier promise.
fn fairest_pairs(room: Room) -> List<Pair> {
  var pairs = fullest_pairs(room), promised = Set<Int>()
  for guest in room.queue {
    if promised.size == 2 * pairs.size { break }
    promised.add(guest)
    if seated_in(pairs).has(guest) { continue }
    match pairs_that_seat(room, promised, pairs.size) {
      some(others) => pairs = others
      none => _ = promised.swap_remove(guest)
    }
  }

  pairs
}

// Finds `count` pairs that include everyone who was promised a seat. It adds a bench to the graph
// for each guest who has to sit out, which only the others may take, and then matches everything.
fn pairs_that_seat(room: Room, promised: Set<Int>, count: Size) -> List<Pair>? {
  guests = room.queue.size
  benches = guests - 2 * count
  var edges = copy room.strangers
  for guest in 0..guests {
    if promised.has(guest) { continue }
    for bench in 0..benches { edges.push((guest, guests + bench)) }
  }

  matched = largest_matching(guests + benches, edges)
  if matched.size < count + benches { return none }
  matched.filter(pair => pair.1 < guests)
}

fn largest_matching(nodes: Size, edges: [Pair]) -> List<Pair> {
  network = graph.Network.undirected(nodes, edges) else panic("each edge joins two of the nodes")
  var pairs = List<Pair>()
  for node, mate in network.maximum_matching() {
    if mate is some(other) and node < Int(other) { pairs.push((node, Int(other))) }
  }

  pairs
}

// Rounds that are each as good as can be may still leave a remainder that doesn't pair off. A round
// robin never does, so use one of its rounds whenever that seats the same guests.
fn round_robin_for(room: Room, seated: List<Int>) -> List<Pair>? {
  strangers = Set.of(room.strangers)
  guests = room.queue.size
  circle = if guests % 2 == 1 { guests } else { guests - 1 }
  for pivot in 0..circle {
    // Guests face each other across the pivot, who sits with the one outside the circle, if any.
    var pairs = List<Pair>()
    for guest in 0..circle {
      other = if guest == pivot { circle } else { (2 * pivot - guest).floor_mod(circle) }
      if guest < other < guests { pairs.push((guest, other)) }
    }

    if seated_in(pairs) == seated and pairs.all(pair => strangers.has(pair)) { return pairs }
  }

  none
}

pub fn seated_in(pairs: [Pair]) -> List<Int> { pairs.flat_map(pair => [pair.0, pair.1]).sorted() }
