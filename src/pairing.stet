// Chooses who sits with whom in one round. Guests are numbered from 0.
//
// Pairing each guest with the first possible partner can strand the last few with people they've
// already met. So this looks at the whole room at once, as a matching in a graph.
import graph

// The lower number comes first.
pub type Pair = (Int, Int)

pub data Room {
  queue: List<Int>,            // every guest, starting with the one who most deserves a seat
  possible_pairs: List<Pair>,  // each two guests who may share a table
  tables: Size,
}

// Fills as many tables as possible. A guest is only left out if seating them would cost the seat of
// someone who is ahead of them in the queue. `owners` are those who have a table of their own,
// starting with the lowest-numbered, and make no difference to who is left out.
pub fn pair_up(room: Room, owners: [Int] = []) -> List<Pair> {
  claim room.allows(result) and room.wastes_no_table(result)

  settle(room, best_pairs(room, owners))
}

// Each pair is a possible one, nobody is in two, and there are enough tables.
pub spec fn Room.allows(self, pairs: [Pair]) -> Bool {
  pairs.size <= @tables
    and every pair in pairs { @possible_pairs.has(pair) }
    and every i in 0..pairs.size {
      every j in 0..i { not share_a_guest(pairs[i], pairs[j]) }
    }
}

// Two who may share a table never both sit out beside an empty table.
pub spec fn Room.wastes_no_table(self, pairs: [Pair]) -> Bool {
  pairs.size == @tables or every waiting in @possible_pairs {
    any pair in pairs { share_a_guest(waiting, pair) }
  }
}

pub spec fn share_a_guest(one: Pair, other: Pair) -> Bool {
  one.0 == other.0 or one.0 == other.1 or one.1 == other.0 or one.1 == other.1
}

// The graph library promises nothing about its matching, so the search only proposes. This keeps
// the pairs that are allowed, and fills any table that's left, so that the round can always start.
fn settle(room: Room, proposed: [Pair]) -> List<Pair> {
  claim room.allows(result) and room.wastes_no_table(result)

  candidates = proposed.filter(pair => room.possible_pairs.has(pair)) + room.possible_pairs
  var pairs = List<Pair>(), seated = Set<Int>()
  for at, (a, b) in candidates {
    invariant room.allows(pairs)
    invariant every pair in pairs { seated.has(pair.0) and seated.has(pair.1) }
    invariant every guest in seated {
      any pair in pairs { pair.0 == guest or pair.1 == guest }
    }

    invariant every i in 0..at { seated.has(candidates[i].0) or seated.has(candidates[i].1) }

    if pairs.size == room.tables { return pairs }
    if seated.has(a) or seated.has(b) { continue }
    pairs.push((a, b))
    seated.add(a)
    seated.add(b)
  }

  pairs
}

fn best_pairs(room: Room, owners: [Int]) -> List<Pair> {
  fairest = fairest_pairs(room)
  seated = seated_in(fairest)
  unmoving = room.possible_pairs.filter(((a, b)) => not (owners.has(a) and owners.has(b)))
  round_robin_for(Room { ..room, possible_pairs: unmoving }, seated)
    else spare_moves(room, owners, round_robin_for(room, seated) else fairest)
}

// When two owners meet, the later one has to move. This goes down the owners, and promises each
// that they won't, if the same guests can still be paired and that breaks no earlier promise.
fn spare_moves(room: Room, owners: [Int], proposed: [Pair]) -> List<Pair> {
  seated = Set.of(seated_in(proposed))
  var pairs: List<Pair> = proposed
  var allowed = room.possible_pairs.filter(((a, b)) => seated.has(a) and seated.has(b))
  for at, owner in owners {
    staying = allowed.filter(pair => not moves(pair, owner, owners[..at]))
    if pairs.any(pair => moves(pair, owner, owners[..at])) {
      others = largest_matching(room.queue.size, staying)
      if others.size < pairs.size { continue }
      pairs = others
    }

    allowed = staying
  }

  pairs
}

fn moves(pair: Pair, owner: Int, earlier: [Int]) -> Bool {
  (pair.0 == owner and earlier.has(pair.1)) or (pair.1 == owner and earlier.has(pair.0))
}

// Fills as many tables as possible, with no regard for the queue.
pub fn fullest_pairs(room: Room) -> List<Pair> {
  var pairs = largest_matching(room.queue.size, room.possible_pairs)
  pairs.truncate(min(pairs.size, room.tables))
  pairs
}

// Goes down the queue, and promises each guest a seat if that breaks no earlier promise.
fn fairest_pairs(room: Room) -> List<Pair> {
  var pairs = fullest_pairs(room), promised = Set<Int>()
  for guest in room.queue {
    if promised.size == 2 * pairs.size { break }
    promised.add(guest)
    if seated_in(pairs).has(guest) { continue }
    match pairs_that_seat(room, promised, pairs.size) {
      some(others) => pairs = others
      none => _ = promised.swap_remove(guest)
    }
  }

  pairs
}

// Finds `count` pairs that include everyone who was promised a seat. It adds a bench to the graph
// for each guest who has to sit out, which only the others may take, and then matches everything.
fn pairs_that_seat(room: Room, promised: Set<Int>, count: Size) -> List<Pair>? {
  guests = room.queue.size
  benches = guests - 2 * count
  var edges = copy room.possible_pairs
  for guest in 0..guests {
    if promised.has(guest) { continue }
    for bench in 0..benches { edges.push((guest, guests + bench)) }
  }

  matched = largest_matching(guests + benches, edges)
  if matched.size < count + benches { return none }
  matched.filter(pair => pair.1 < guests)
}

fn largest_matching(nodes: Size, edges: [Pair]) -> List<Pair> {
  network = graph.Network.undirected(nodes, edges) else panic("each edge joins two of the nodes")
  var pairs = List<Pair>()
  for node, mate in network.maximum_matching() {
    if mate is some(other) and node < Int(other) { pairs.push((node, Int(other))) }
  }

  pairs
}

// Rounds that are each as good as can be may still leave a remainder that doesn't pair off. A round
// robin never does, so use one of its rounds whenever that seats the same guests.
fn round_robin_for(room: Room, seated: List<Int>) -> List<Pair>? {
  possible_pairs = Set.of(room.possible_pairs)
  guests = room.queue.size
  circle = if guests % 2 == 1 { guests } else { guests - 1 }
  for pivot in 0..circle {
    // Guests face each other across the pivot, who sits with the one outside the circle, if any.
    var pairs = List<Pair>()
    for guest in 0..circle {
      other = if guest == pivot { circle } else { (2 * pivot - guest).floor_mod(circle) }
      if guest < other < guests { pairs.push((guest, other)) }
    }

    if seated_in(pairs) == seated and pairs.all(pair => possible_pairs.has(pair)) { return pairs }
  }

  none
}

pub fn seated_in(pairs: [Pair]) -> List<Int> { pairs.flat_map(pair => [pair.0, pair.1]).sorted() }
