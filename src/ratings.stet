// Measures how well every guess divides a list of candidates. The search spends its time here, so
// each loop handles a whole tile of guesses at once.
import ./lexicon { Member }
import ./replies { Lanes, Table, lane_count, right }

// A part is the candidates that give one reply. A guess that's a candidate is a part by itself.
pub data Rating {
  confused_pairs: u32,  // This counts the pairs of candidates that are in the same part.
  largest_part: u32,
  branch_count: u32,  // This counts the parts in which the guess is wrong.
}

// Comparing every pair in vectors is quicker than counting, for up to this many candidates.
const max_pairwise = 128

// Below this many lookups, waking the other cores costs more than it saves.
const min_parallel_lookups = 1 << 16

// Returns a rating for each guess.
pub fn rate(table: Table, candidates: [Member]) -> List<Rating> {
  var ratings = List.filled(table.tiles.size * lane_count, Rating {
    confused_pairs: 0,
    largest_part: 0,
    branch_count: 0,
  })

  tiles_per_job = min_parallel_lookups.ceil_div(lane_count * max(candidates.size, 1))
  ratings.parallel_chunks(tiles_per_job * lane_count, (first, edit job) => {
    for at in 0..job.size by lane_count {
      tile = table.tiles[(first + at) / lane_count]
      if candidates.size <= max_pairwise {
        rate_by_pairs(tile, candidates, edit job[at..at + lane_count])
      } else {
        rate_by_counts(tile, candidates, edit job[at..at + lane_count])
      }
    }
  })

  ratings.truncate(table.size)
  ratings
}

// No sum here can wrap, since `max_pairwise` candidates make under 2^16 pairs. Guards on them would
// take more instructions than the sums do.
simd fn rate_by_pairs(tile: [Lanes], candidates: [Member], edit ratings: [Rating]) {
  require candidates.size <= max_pairwise, ratings.size == lane_count

  var pairs = [u16(0); lane_count], largest = [u16(0); lane_count], branches = [u16(0); lane_count]
  for i, secret in candidates {
    replies = tile[secret]
    var alike = [u16(0); lane_count]
    for earlier in candidates[..i] {
      others = tile[earlier]
      for k in 0..lane_count {
        alike[k] +%= if replies[k] == others[k] { 1 } else { 0 }
      }
    }

    for k in 0..lane_count {
      pairs[k] +%= alike[k]
      largest[k] = max(largest[k], alike[k] +% 1)
      branches[k] +%= if (alike[k] == 0) & (replies[k] != right) { 1 } else { 0 }
    }
  }

  for k in 0..lane_count {
    ratings[k] = Rating {
      confused_pairs: pairs[k],
      largest_part: largest[k],
      branch_count: branches[k],
    }
  }
}

fn rate_by_counts(tile: [Lanes], candidates: [Member], edit ratings: [Rating]) {
  var counts = List.filled(tile.size, u32(0))
  for k in 0..lane_count {
    var pairs: u32 = 0, largest: u32 = 0, parts: u32 = 0
    for secret in candidates {
      edit count = counts[tile[secret][k]]
      pairs += count
      parts += u32(Int(count == 0))
      count += 1
      largest = max(largest, count)
    }

    ratings[k] = Rating {
      confused_pairs: pairs,
      largest_part: largest,
      branch_count: parts - u32(Int(counts[right] > 0)),
    }

    counts.fill(0)
  }
}

// Returns a guess that gets a different reply from every candidate, if there is one. It prefers a
// candidate, which might be right at once.
pub simd fn find_separator(table: Table, candidates: [Member]) -> Size? {
  for index, tile in table.tiles {
    lanes = separating_lanes(tile, candidates)
    if lanes == 0 { continue }
    for guess in candidates {
      own_lanes = separating_lanes(table.tiles[guess / lane_count], candidates)
      if (own_lanes >> (guess % lane_count)) & 1 == 1 { return Size(guess) }
    }

    return index * lane_count + lanes.trailing_zeros()
  }

  none
}

// Returns a bit for each lane in which the candidates all differ. Usually the first few of them
// are enough to rule out every lane.
inline fn separating_lanes(tile: [Lanes], candidates: [Member]) -> u32 {
  var apart = [u16(0xffff); lane_count], lanes = u32.max_value()
  for i, secret in candidates {
    replies = tile[secret]
    for earlier in candidates[..i] {
      others = tile[earlier]
      for k in 0..lane_count {
        apart[k] &= if replies[k] == others[k] { 0 } else { 0xffff }
      }
    }

    lanes = 0
    for k in 0..lane_count {
      lanes |= if apart[k] != 0 { u32(1) << k } else { 0 }
    }

    if lanes == 0 { break }
  }

  lanes
}
