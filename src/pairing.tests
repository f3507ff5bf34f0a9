import random

fn everyone_new(guests: Int, tables: Int) -> Room {
  var possible_pairs = List<Pair>()
  for a in 0..guests {
    for b in a + 1..guests { possible_pairs.push((a, b)) }
  }

  Room { queue: List.filled_by(guests, i => i), possible_pairs, tables }
}

// A seating is better if it has more pairs, or else if it seats the first guest in the queue whom
// the other doesn't.
fn score(room: Room, pairs: [Pair]) -> (Int, List<Bool>) {
  (pairs.size, room.queue.map(guest => is_in(pairs, guest)))
}

fn is_in(pairs: [Pair], guest: Int) -> Bool { pairs.any(((a, b)) => a == guest or b == guest) }

// The slow model. It tries every way of adding to `chosen`, from the possible pair at `next` on.
fn best_score(room: Room, chosen: List<Pair>, next: Int) -> (Int, List<Bool>) {
  var best = score(room, chosen)
  if chosen.size == room.tables { return best }
  for at in next..room.possible_pairs.size {
    (a, b) = room.possible_pairs[at]
    if is_in(chosen, a) or is_in(chosen, b) { continue }
    found = best_score(room, chosen + [(a, b)], at + 1)
    if found > best { best = found }
  }

  best
}

fn random_room(edit rng: random.Rng) -> Room {
  var room = everyone_new(rng.below(10), 1 + rng.below(5))
  percent_new = rng.below(110)
  room.possible_pairs.retain(_ => rng.below(100) < percent_new)
  rng.shuffle(edit room.queue)
  room
}

test "a seating is allowed, and no other is fuller or fairer" (seed: u32) {
  var rng = random.new(seed)
  for _ in 0..10 {
    room = random_room(edit rng)
    pairs = pair_up(room)
    expect pairs.all(pair => room.possible_pairs.has(pair))
    expect room.queue.count(guest => is_in(pairs, guest)) == 2 * pairs.size
    expect score(room, pairs) == best_score(room, [], 0)

    // Otherwise `settle` could be hiding a mistake in the search.
    expect best_pairs(room, []) == pairs
  }
}

// For each owner in turn, whether they have to go to the table of an earlier one.
fn who_moves(owners: [Int], pairs: [Pair]) -> List<Bool> {
  List.filled_by(owners.size, at => owners[..at].any(earlier => {
    pairs.has((min(earlier, owners[at]), max(earlier, owners[at])))
  }))
}

// Every way to pair off these guests, who are in order.
fn all_pairings(room: Room, guests: [Int]) -> List<List<Pair>> {
  first = guests.first() else return [[]]
  guests.filter(other => room.possible_pairs.has((first, other))).flat_map(other => {
    all_pairings(room, guests[1..].filter(it => it != other)).map(rest => rest + [(first, other)])
  })
}

test "own tables change nobody's seat, and no other way to pair those guests spares a move" (
  seed: u32,
) {
  var rng = random.new(seed)
  for _ in 0..10 {
    room = random_room(edit rng)
    var owners = copy room.queue
    rng.shuffle(edit owners)
    owners.truncate(rng.below(owners.size + 1))
    pairs = pair_up(room, owners)
    expect seated_in(pairs) == seated_in(pair_up(room)) and best_pairs(room, owners) == pairs
    expect all_pairings(room, seated_in(pairs)).map(it => who_moves(owners, it)).min()
      == who_moves(owners, pairs)
    if owners.size < 2 { expect pairs == pair_up(room) }
  }
}

test "two owners in an even room meet last, and everyone still meets in the fewest rounds" {
  guests = 2 * each(1..=12)
  var room = everyone_new(guests, 12)
  for round in 1..guests {
    pairs = pair_up(room, [1, 0])
    expect pairs.size == guests / 2 and pairs.has((0, 1)) == (round == guests - 1)
    room.possible_pairs.retain(pair => not pairs.has(pair))
  }
}

test "a bad proposal is mended, so that the round can still start" {
  room = Room {
    queue: [0, 1, 2, 3, 4, 5],
    possible_pairs: [(0, 1), (0, 2), (1, 3), (4, 5)],
    tables: 2,
  }

  expect settle(room, [(2, 3), (0, 2), (0, 1)]) == [(0, 2), (1, 3)]
  expect settle(room, [(4, 5), (1, 3), (0, 2)]) == [(4, 5), (1, 3)]
  expect settle(room, []) == [(0, 1), (4, 5)]
}

test "the first two in the queue aren't paired if that would strand two others" {
  room = Room { queue: [0, 1, 2, 3], possible_pairs: [(0, 1), (0, 2), (1, 3)], tables: 2 }
  expect pair_up(room) == [(0, 2), (1, 3)]
}

test "a room that doesn't change all meets in the fewest rounds, and nobody sits out twice" {
  guests = each(2..=24)
  var room = everyone_new(guests, 12)
  for _ in 0..(if guests % 2 == 0 { guests - 1 } else { guests }) {
    pairs = pair_up(room)
    expect pairs.size == guests / 2
    room.possible_pairs.retain(pair => not pairs.has(pair))
    room.queue.sort_by(guest => is_in(pairs, guest))
  }

  expect room.possible_pairs.is_empty() and pair_up(room).is_empty()
}
