// Ranks flocks a block at a time. It knows about addresses, and nothing about the rules.
//
// The *low* points are the board's bottom two rows, and the rest are *high*. A block has the flocks
// of one size whose high geese are on the same points. Their ranks are consecutive, and their low
// geese come in the same order in every block that has as many of them. So a change to the high
// geese takes a whole block to another one, flock for flock, which suits vector instructions. A
// change to the low geese reorders a block, in a way that's listed once for all blocks.
import ./address { FlockSize, rank_of }
import ./board { Point, Points, max_geese, only }

pub const low_point_count = 10
pub const low_points: Points = (1 << low_point_count) - 1

pub type LowPoint = Int where 0 <= it < low_point_count

// A flock's place in its block. The largest block has 252.
pub type Place = u8

// A list that's indexed by rank has this many spare items, so that a slice of this size can be
// taken wherever a block starts. No Place is out of its range, and nor is a block's last vector.
pub const span = 256

// How many of a block's flocks are worked on at once.
pub const lanes = 8

pub data Block { size: FlockSize, high: Points }

// Pairs a flock's place in its own block with the place of the flock that a change makes of it.
pub data Link { before: Place, after: Place }

// A list of links with no pointer in it, so that a constant needs no work when the program starts.
pub type Links<room> { count: Int, items: [Link; room] } where 0 <= count <= room

pub fn Links.of<room>(links: [Link]) -> Links<room> {
  var items = [Link { before: 0, after: 0 }; room]
  items[..links.size].copy_from(links)
  Links { count: links.size, items }
}

pub inline fn Links.all(self) -> [Link] { @items[..@count] }

pub fn Block.first(size: FlockSize) -> Block { Block { size, high: 0 } }

// Returns the block of the same size that has the next ranks.
pub inline fn Block.next(self) -> Block? {
  if @size == 0 { return none }

  // If every goose is high, each number before the lowest one carries has too many bits.
  high = @high + if @low_size() == 0 { only(@high.trailing_zeros()) } else { low_points + 1 }
  if high > board.all_points { none } else { Block { size: @size, high } }
}

pub inline fn Block.low_size(self) -> FlockSize { @size - @high.count_ones() }

pub inline fn Block.count(self) -> Int { low_sets[@low_size()].count }

// Returns the rank of the block's first flock.
pub inline fn Block.start(self) -> Size {
  top = Int(@high >> top_from)
  middle = Int((@high >> low_point_count) % (1 << (top_from - low_point_count)))
  Int(top_ranks[@size][top]) + Int(middle_ranks[@size - top.count_ones()][middle])
}

// Returns the block of the same size in which these high points have been emptied or filled.
pub inline fn Block.changed(self, points: Points) -> Block {
  Block { size: @size, high: @high ^ points }
}

// Returns the block with one goose fewer, taken from this high point. With no point, it's a low
// one.
pub inline fn Block.smaller(self, eaten: Points = 0) -> Block {
  Block { size: @size - 1, high: @high ^ eaten }
}

// No advance lowers a flock's rank by more than 116,032. So the rows that advances lead to can be
// kept in a ring that's somewhat longer than that. It ends where a block does, so that none is
// split.
pub const ring_size = rank_of(0b01001_00001_00000_00000_00111)

// Returns where a rank is in such a ring.
pub inline fn in_ring(rank: Size) -> Size {
  if rank < ring_size { rank } else { rank - ring_size }
}

// Returns the low geese of the flock at a place. Past the block's end, there are none.
pub inline fn low_geese(low_size: FlockSize, place: Int) -> Points {
  low_sets[low_size].geese[place]
}

// Links each flock that has this point free to the one that has a goose added there.
pub inline fn additions(low_size: FlockSize, point: LowPoint) -> [Link] {
  require low_size < max_geese

  addition_links[low_size][point].all()
}

// Links each set of low geese that can lose the points in `removed`, and gain those in `added`, to
// the set that it becomes.
pub fn links(low_size: FlockSize, removed: Points, added: Points) -> List<Link> {
  var found = List<Link>()
  for geese in low_sets[low_size].geese[..low_sets[low_size].count] {
    if geese & (removed | added) != removed { continue }
    found.push(Link { before: u8(rank_of(geese)), after: u8(rank_of(geese ^ removed ^ added)) })
  }

  found
}

data LowSets { count: Int, geese: [Points; span] }

const low_sets: [LowSets; 7] = list_low_sets()

fn list_low_sets() -> [LowSets; 7] {
  var sets = [LowSets { count: 0, geese: [0; span] }; 7]
  for bits in 0..=low_points {
    if bits.count_ones() > max_geese { continue }
    edit same_size = sets[bits.count_ones()]
    same_size.geese[same_size.count] = bits
    same_size.count += 1
  }

  sets
}

const addition_links: [[Links<126>; low_point_count]; 6] = list_additions()

fn list_additions() -> [[Links<126>; low_point_count]; 6] {
  var all = [[Links<126>.of([]); low_point_count]; 6]
  for low_size, edit by_point in all {
    for point, edit list in by_point { list = Links.of(links(low_size, 0, only(point))) }
  }

  all
}

// A rank is a sum over the geese, so it's looked up in two parts, which meet at this point.
const top_from = 17

const top_ranks: [[u32; 256]; 7] = partial_ranks(top_from)
const middle_ranks: [[u32; 256]; 7] = partial_ranks(low_point_count)

// Gives what the geese on eight points add to a rank, if there are `size` on them or below.
fn partial_ranks(from: Point) -> [[u32; 256]; 7] {
  var ranks = [[u32(0); 256]; 7]
  for size in 0..=max_geese {
    for bits in 0..256 {
      below = size - bits.count_ones()
      if below >= 0 {
        ranks[size][bits] = u32(rank_of((u32(bits) << from) | (only(below) - 1)))
      }
    }
  }

  ranks
}
