part of address

spec fn choose(n: Int, k: Int) -> Int {
  if 0 <= n <= point_count and 0 <= k <= max_geese { binomials[n][k] } else { 0 }
}

proof fn pascals_rule(n: Int, k: Int) {
  require 0 < n <= point_count, 0 <= k <= max_geese
  claim choose(n, k) == choose(n - 1, k - 1) + choose(n - 1, k)
  claim choose(n, 0) == 1 and choose(0, k) == Int(k == 0)
}

pub spec fn ranked(geese: Points) -> Int {
  opaque

  decreases geese

  if geese == 0 { return 0 }
  top = 31 - geese.leading_zeros()
  choose(top, geese.count_ones()) + ranked(geese & ~(u32(1) << top))
}

spec fn unranked(n: Int, size: Int, rank: Int) -> Points {
  require n <= point_count

  if n <= 0 { return 0 }
  skipped = choose(n - 1, size)
  if skipped <= rank {
    unranked(n - 1, size - 1, rank - skipped) | only(n - 1)
  } else {
    unranked(n - 1, size, rank)
  }
}

spec fn is_on_course(size: Int, rank: Int, n: Int, geese: Points, k: Int, rest: Int) -> Bool {
  require 0 <= n <= point_count

  rank >= choose(point_count, size)
    or (0 <= k <= max_geese
      and rest < choose(n, k)
      and geese | unranked(n, k, rest) == unranked(point_count, size, rank))
}

proof fn add_top_goose(geese: Points, point: Point) {
  require geese < only(point)
  claim (geese | only(point)).count_ones() == geese.count_ones() + 1 by bits
  claim ranked(geese | only(point)) == ranked(geese) + choose(point, geese.count_ones() + 1)

  prove 31 - (geese | only(point)).leading_zeros() == point by bits
  prove (geese | only(point)) & ~only(point) == geese by bits
}

proof fn rank_is_in_range(geese: Flock, n: Int) {
  require 0 <= n <= point_count, geese < u32(1) << n
  decreases n
  claim 0 <= ranked(geese) < choose(n, geese.count_ones())
  claim unranked(n, geese.count_ones(), ranked(geese)) == geese

  if n == 0 { return }
  pascals_rule(n, geese.count_ones())
  lower = geese & ~only(n - 1)
  prove lower < only(n - 1) and lower.count_ones() <= geese.count_ones() by bits
  prove geese == lower or geese == lower | only(n - 1) by bits
  rank_is_in_range(lower, n - 1)
  add_top_goose(lower, n - 1)
}

proof fn ranking_undoes_unranking(n: Int, size: Int, rank: Int) {
  require 0 <= n <= point_count, 0 <= rank < choose(n, size)
  decreases n

  spec geese = unranked(n, size, rank)
  claim geese < u32(1) << n and geese.count_ones() == size and ranked(geese) == rank

  if n == 0 { return }

  skipped = choose(n - 1, size)
  if skipped <= rank {
    ranking_undoes_unranking(n - 1, size - 1, rank - skipped)
    add_top_goose(unranked(n - 1, size - 1, rank - skipped), n - 1)
  } else {
    ranking_undoes_unranking(n - 1, size, rank)
  }
}

proof fn stay_on_course(size: Int, rank: Int, point: Point, geese: Points, k: u32, rest: u32) {
  require is_on_course(size, rank, point + 1, geese, k, rest)

  spec skipped = binomials[point][Int(k & 7)]
  claim if skipped <= rest {
    is_on_course(size, rank, point, geese | only(point), k -% 1, rest -% skipped)
  } else {
    is_on_course(size, rank, point, geese, k, rest)
  }

  if rank >= choose(point_count, size) { return }
  pascals_rule(point + 1, k)
  prove k & 7 == k
  unfold unranked(point + 1, k, rest)
  if skipped <= rest {
    regroup(geese, only(point), unranked(point, k - 1, rest - skipped))
  }
}

proof fn regroup(a: Points, b: Points, c: Points) { claim (a | b) | c == a | (c | b) by bits }

// A loop over a flock has been through `done`, and all that's `left` is higher.
spec fn is_split(geese: Points, done: Points, left: Points) -> Bool {
  left == geese & ~done
    and done & ~geese == 0
    and (left == 0 or done < u32(1) << left.trailing_zeros())
}

proof fn take_lowest(geese: Flock, done: Points, left: Points, goose: Point) {
  require is_split(geese, done, left), left != 0, goose == left.trailing_zeros()
  claim is_split(geese, done | only(goose), left & ~only(goose)) by bits
  claim done < only(goose) and done.count_ones() < geese.count_ones() by bits
}

spec fn is_pushed(index: Int, point: Int, done: Points) -> Bool {
  index <= point <= index + done.count_ones()
    and 0 <= point < point_count
    and not has(done, point)
    and free_points_below(done, point) == index
}

proof fn push_on(index: Point, point: Point, done: Points, goose: Point) {
  require is_pushed(index, point, done),
    done < only(goose),
    index + done.count_ones() + 1 < point_count
  claim is_pushed(index, point + Int(goose <= point), done | only(goose)) by bits
}

proof fn index_is_in_row(geese: Flock, fox: Point) {
  require not has(geese, fox)
  claim 0 <= free_points_below(geese, fox) < 25 - geese.count_ones() by bits
}

proof fn index_is_its_own(geese: Flock, a: Point, b: Point) {
  require not has(geese, a), a < b
  claim free_points_below(geese, a) < free_points_below(geese, b) by bits
}

proof fn number_is_in_range(position: Position) {
  spec size = position.geese.count_ones()
  claim section_starts[size] <= numbered(position) < section_starts[size + 1]
  claim 0 <= numbered(position) < position_count

  rank_is_in_range(position.geese, point_count)
  index_is_in_row(position.geese, position.fox)
}

proof fn number_is_its_own(a: Position, b: Position) {
  claim if numbered(a) == numbered(b) { a == b }

  if numbered(a) != numbered(b) { return }
  number_is_in_range(a)
  number_is_in_range(b)
  size = a.geese.count_ones()
  prove b.geese.count_ones() == size
  index_is_in_row(a.geese, a.fox)
  index_is_in_row(b.geese, b.fox)
  unfold numbered(a)
  unfold numbered(b)
  prove ranked(a.geese) == ranked(b.geese) and a.turn == b.turn
  rank_is_in_range(a.geese, point_count)
  rank_is_in_range(b.geese, point_count)
  if a.fox < b.fox { index_is_its_own(a.geese, a.fox, b.fox) }
  if b.fox < a.fox { index_is_its_own(a.geese, b.fox, a.fox) }
}
