// Ranks flocks a block at a time. It knows about addresses, and nothing about the rules.
//
// The *low* points are the board's bottom two rows, and the rest are *high*. A block has the flocks
// of one size whose high geese are on the same points. Their ranks are consecutive, and their low
// geese come in the same order in every block that has as many of them. So a change to the high
// geese takes a whole block to another one, flock for flock, which suits vector instructions. A
// change to the low geese reorders a block, in a way that's listed once for all blocks.
import ./address { FlockSize, rank_of }
import ./board { Point, Points, has, max_geese, only }

pub const low_point_count = 10
pub const low_points: Points = (1 << low_point_count) - 1

pub type LowPoint = Int where 0 <= it < low_point_count

// A flock's place in its block. The largest block has 252.
pub type Place = u8

// A list that's indexed by rank has this many spare items, so that a slice of this size can be
// taken wherever a block starts. No Place is out of its range, and nor is a block's last vector.
pub const span = 256

// How many of a block's flocks are worked on at once.
pub const lanes = 8

pub data Block { size: FlockSize, high: Points }

// Pairs a flock's place in its own block with the place of the flock that a change makes of it.
pub data Link { before: Place, after: Place }

pub fn Block.first(size: FlockSize) -> Block { Block { size, high: 0 } }

// Returns the block of the same size that has the next ranks.
pub inline fn Block.next(self) -> Block? {
  if @size == 0 { return none }

  // If every goose is high, each number before the lowest one carries has too many bits.
  high = @high + if @low_size() == 0 { only(@high.trailing_zeros()) } else { low_points + 1 }
  if high > board.all_points { none } else { Block { size: @size, high } }
}

pub inline fn Block.low_size(self) -> FlockSize { @size - @high.count_ones() }

pub inline fn Block.count(self) -> Int { low_sets[@low_size()].count }

// Returns the rank of the block's first flock.
pub inline fn Block.start(self) -> Size {
  top = Int(@high >> top_from)
  middle = Int((@high >> low_point_count) % (1 << (top_from - low_point_count)))
  Int(top_ranks[@size][top]) + Int(middle_ranks[@size - top.count_ones()][middle])
}

// Returns the low geese of the flock at a place. Past the block's end, there are none.
pub inline fn low_geese(low_size: FlockSize, place: Int) -> Points {
  low_sets[low_size].geese[place]
}

// Links each flock that has this point free to the one that has a goose added there.
pub inline fn additions(low_size: FlockSize, point: LowPoint) -> [Link] {
  addition_links[low_size].by_point[point][..addition_links[low_size].count]
}

// Lists what a change makes of each set of low geese that has the points in `taken`, and lacks
// those in `added`.
pub fn links(low_size: FlockSize, taken: Points, added: Points) -> List<Link> {
  var found = List<Link>()
  for geese in low_sets[low_size].geese[..low_sets[low_size].count] {
    if geese & (taken | added) != taken { continue }
    found.push(Link { before: u8(rank_of(geese)), after: u8(rank_of(geese ^ taken ^ added)) })
  }

  found
}

data LowSets { count: Int, geese: [Points; span] }

const low_sets: [LowSets; 7] = list_low_sets()

fn list_low_sets() -> [LowSets; 7] {
  var sets = [LowSets { count: 0, geese: [0; span] }; 7]
  for bits in 0..=low_points {
    if bits.count_ones() > max_geese { continue }
    edit same_size = sets[bits.count_ones()]
    same_size.geese[same_size.count] = bits
    same_size.count += 1
  }

  sets
}

data Additions { count: Int, by_point: [[Link; 126]; low_point_count] }

const addition_links: [Additions; 7] = list_additions()

fn list_additions() -> [Additions; 7] {
  var all = [Additions { count: 0, by_point: [[Link { before: 0, after: 0 }; 126]; 10] }; 7]
  for low_size in 0..max_geese {
    for point in 0..low_point_count {
      found = links(low_size, 0, only(point))
      all[low_size].count = found.size
      all[low_size].by_point[point][..found.size].copy_from(found)
    }
  }

  all
}

// A rank is a sum over the geese, so it's looked up in two parts, which meet at this point.
const top_from = 17

const top_ranks: [[u32; 256]; 7] = partial_ranks(top_from)
const middle_ranks: [[u32; 256]; 7] = partial_ranks(low_point_count)

// Gives what the geese on eight points add to a rank, if there are `size` on them or below.
fn partial_ranks(from: Point) -> [[u32; 256]; 7] {
  var ranks = [[u32(0); 256]; 7]
  for size in 0..=max_geese {
    for bits in 0..256 {
      below = size - bits.count_ones()
      if below >= 0 {
        ranks[size][bits] = u32(rank_of((u32(bits) << from) | (only(below) - 1)))
      }
    }
  }

  ranks
}
