// The tarp on which plates are unloaded and broken. Its top left corner is its origin.
import random { Rng }
import ../geometry/line { Line, Segment }
import ../geometry/pose { Pose }
import ../geometry/vector { Vector }
import ./piece { Piece, make_up }
import ./plate { Plate }
import ./shard { Flight, Shard, are_same_pieces, flight_ms }
import ./sliding

// The tarp is full once this share of it is under crockery.
const fullest = 0.42

// No plate has more area than this.
pub const plate_area = 11_300.0

const ms_between_plates = 110

pub type Tarp { pub readonly size: Vector, pub readonly shards: List<Shard> = [], next_id: Int = 0 }

pub fn Tarp.new(size: Vector) -> Tarp { Tarp { size } }

// The shards keep their places in proportion, so that they don't pile up along an edge.
pub fn Tarp.resize(edit self, size: Vector) {
  claim are_same_pieces(@shards, old @shards)

  stretch = Vector(size.x / @size.x, size.y / @size.y)
  for edit shard in @shards {
    shard.position = Vector(shard.position.x * stretch.x, shard.position.y * stretch.y)
  }

  @size = size
}

pub fn Tarp.shard(self, id: Int) -> Shard? { @shards.first_where(shard => shard.id == id) }

// The shard that's nearest to a point, if one has landed within this distance of it.
pub fn Tarp.shard_near(self, point: Vector, within: F64) -> Shard? {
  near = @shards.filter(shard => shard.flight is none and shard.distance_to(point) <= within)
  near.min_by(shard => shard.distance_to(point))
}

pub fn Tarp.room_for_plates(self) -> Int {
  room = fullest * @size.x * @size.y - @shards.sum(shard => shard.area())
  (room / plate_area).floor().to_int_clamped(low: 0)
}

// Throws plates from the cart, one after another, each to the emptiest of some random spots.
pub fn Tarp.unload(edit self, plates: [Plate], edit rng: Rng) {
  for turn, plate in plates {
    margin = plate.pattern.radius + 6.0
    spread = @size - 2.0 * margin
    spots = List.filled_by(30, _ => Vector(spread.x * rng.float(), spread.y * rng.float()) + margin)
    shift = spots.max_by(spot => @elbow_room(spot)) else panic("there are spots")
    var whole = Shard(@next_id, Piece.whole(plate), Pose { angle: rng.float() - 0.5, shift })
    whole.flight = Flight { from: :cart, ms_left: flight_ms + turn * ms_between_plates }
    @shards.push(whole)
    @next_id += 1
  }
}

fn Tarp.elbow_room(self, spot: Vector) -> F64 {
  to_edge = min(min(spot.x, @size.x - spot.x), min(spot.y, @size.y - spot.y))
  to_shard = @shards.map(shard => shard.position.distance_to(spot) - shard.reach).min() else 0.0
  min(to_shard, 2.0 * to_edge)
}

spec fn is_broken_by(shard: Shard, stroke: Segment) -> Bool {
  shard.crack_from(stroke) is some(line) and shard.piece.snapped(line) is not none
}

// The parts come in runs of two or more, and each run makes up the next of the broken shards.
spec fn are_parts_of(parts: [Shard], broken: [Shard]) -> Bool {
  last = broken.last() else return parts.is_empty()
  any start in 0..parts.size - 1 {
    make_up(parts[start..].map(part => part.piece), last.piece)
      and are_parts_of(parts[..start], broken[..broken.size - 1])
  }
}

// It has the spared shards just as they were, the parts of the broken ones, and nothing else.
spec fn Tarp.has_just(self, spared: [Shard], broken: [Shard]) -> Bool {
  @shards.size >= spared.size
    and identical(@shards[..spared.size], spared)
    and are_parts_of(@shards[spared.size..], broken)
}

pub spec fn Tarp.is_struck(self, before: Tarp, stroke: Segment) -> Bool {
  spared = before.shards.filter(it => not is_broken_by(it, stroke))
  @has_just(spared, before.shards.filter(it => is_broken_by(it, stroke)).reversed())
}

pub spec fn Tarp.is_snapped(self, before: Tarp, id: Int) -> Bool {
  any i, shard in before.shards {
    shard.id == id and @has_just(before.shards[..i] + before.shards[i + 1..], [shard])
  }
}

// Breaks everything that a stroke goes through, and returns those shards as they were.
pub fn Tarp.strike(edit self, stroke: Segment, edit rng: Rng) -> List<Shard> {
  claim @is_struck(old self, stroke)
  claim identical(result, (old @shards).filter(it => is_broken_by(it, stroke)).reversed())

  var struck = List<Shard>()
  for index in reverse 0..@shards.size {
    spec passed = (old @shards)[index..]

    invariant identical(struck, passed.filter(it => is_broken_by(it, stroke)).reversed())
    invariant @has_just(
      (old @shards)[..index] + passed.filter(it => not is_broken_by(it, stroke)),
      struck,
    )

    shard = copy @shards[index]
    line = shard.crack_from(stroke) else continue
    if @crack(index, line, edit rng) { struck.push(shard) }
  }

  struck
}

// Breaks one shard without a stroke, on its chalk line or else across its middle.
pub fn Tarp.snap(edit self, id: Int, edit rng: Rng) -> Shard? {
  claim if result is none { identical(self, old self) } else { @is_snapped(old self, id) }
  claim if old @shard(id) is some(it) and it.flight is none and it.chalk is some(chalk) {
    (result is none) == (it.piece.snapped(chalk) is none)
  }

  index = try @shards.find_where(shard => shard.id == id and shard.flight is none)
  shard = copy @shards[index]
  line = shard.chalk else shard.piece.weak_line(edit rng)
  if @crack(index, line, edit rng) { shard } else { none }
}

// Returns false if the line only grazes the shard, which is then left alone.
fn Tarp.crack(edit self, index: Int, line: Line, edit rng: Rng) -> Bool {
  require 0 <= index < @shards.size

  // The other shards stay as they were, and what's added after them makes up the one that's gone.
  spec others = (old @shards)[..index] + (old @shards)[index + 1..]
  claim if result {
    @shards.size >= others.size + 2
      and identical(@shards[..others.size], others)
      and make_up(@shards[others.size..].map(part => part.piece), (old @shards)[index].piece)
  } else {
    identical(self, old self)
  }

  pieces = @shards[index].piece.broken(line, edit rng)
  if pieces.size < 2 { return false }
  parent = @shards.remove(index)
  @shards.append(scattered(pieces, parent, @next_id, edit rng))
  @next_id += pieces.size
  true
}

// Each part starts just where it was in its parent, and slides away from the middle.
fn scattered(pieces: [Piece], parent: Shard, first_id: Int, edit rng: Rng) -> List<Shard> {
  claim identical(result.map(part => part.piece), pieces)

  var parts = List<Shard>()
  for i, piece in pieces {
    var part = Shard(first_id + i, piece, parent.pose())
    part.velocity = (part.position - parent.position) * (2.0 + 2.0 * rng.float())
    part.spin = 2.4 * (rng.float() - 0.5)
    parts.push(part)
  }

  parts
}

// It has lost this shard, and no other.
pub spec fn Tarp.is_without(self, shard: Shard, before: Tarp) -> Bool {
  any i, gone in before.shards {
    identical(gone, shard) and identical(@shards, before.shards[..i] + before.shards[i + 1..])
  }
}

pub fn Tarp.lift(edit self, id: Int) -> Shard? {
  claim identical(result, old @shard(id))
  claim if result is some(shard) { @is_without(shard, old self) } else { identical(self, old self) }

  @shards.remove(try @shards.find_where(shard => shard.id == id))
}

pub fn Tarp.put_back(edit self, take shard: Shard) { @shards.push(shard) }

// Throws out whatever has lain there longest, until there's room for this many plates.
pub fn Tarp.make_room(edit self, plates: Int) {
  while @room_for_plates() < plates and not @shards.is_empty() { _ = @shards.remove(0) }
}

pub fn Tarp.clear(edit self) { @shards.clear() }

pub fn Tarp.advance(edit self, ms: Size) {
  claim are_same_pieces(@shards, old @shards)

  for edit shard in @shards {
    if shard.flight is some(flight) {
      ms_left = flight.ms_left - ms
      shard.flight = if ms_left > 0 { Flight { ..flight, ms_left } } else { none }
    }
  }

  sliding.advance(edit @shards, @size, F64(ms) / 1000.0)
}
