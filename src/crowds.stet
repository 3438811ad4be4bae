// Ranks the guesses for a large set of candidates, by counting the packed replies of each.
//
// A search only wants the best few, so most guesses are never counted in full. The pairs that a
// guess confuses among the shorter candidates are a lower bound, and usually a close one, since
// it's the short words that crowd together. Only a guess whose bound is the lowest is counted
// further.
import ./game { bits_per_sound }
import ./lexicon { Lexicon, Member, block_size, own_lane, sounds_per_block, unmatched }
import ./replies { Bits, Sheet, Table, has_lane }

// Guesses that start alike share their first count, which is of the candidates up to this long.
const shared_length = 3

// This many guesses are counted further at a time, so that every core has work.
const batch_size = 64

// A job does at least this many lookups, to be worth clearing its counts and waking a core for.
const lookups_per_job = 1 << 16

// A guess, and the pairs that it confuses among the candidates that have been counted so far. The
// fields are packed so that a lower number is a more promising guess, and a candidate wins a tie.
type Bound = Int where it >= 0

inline fn bound(pairs: u32, is_candidate: Bool, guess: Member, stage: Size) -> Bound {
  (Int(pairs) << 19) | (Int(not is_candidate) << 18) | (Int(guess) << 2) | stage
}

inline fn pairs_of(bound: Bound) -> u32 { u32(bound >> 19) }
inline fn guess_of(bound: Bound) -> Member { Member((bound >> 2) & 0xffff) }
inline fn stage_of(bound: Bound) -> Size { bound & 3 }
inline fn is_candidate(bound: Bound) -> Bool { (bound >> 18) & 1 == 0 }

const right: u16 = 1 << own_lane

type Lanes = [u16; 32]

pub type Crowd {
  secrets: List<Member>,             // The candidates, with the shortest first.
  heads: List<[Lanes; block_size]>,  // Their first blocks, with a vector for each column.
  stage_ends: List<Size>,            // How many of them each stage counts.
  queue: Heap<Bound> = Heap(),
}

pub fn Crowd.new(table: Table, sheet: Sheet, candidates: [Member]) -> Crowd {
  lexicon = table.lexicon
  var secrets = copy candidates
  secrets.sort_by_int(secret => lexicon.lengths[secret])
  var heads = List.filled(secrets.size.ceil_div(32), [[unmatched; 32]; block_size])
  for at, secret in secrets {
    for column, value in lexicon.heads[secret] { heads[at / 32][column][at % 32] = value }
  }

  up_to = List.filled_by(2, stage => {
    length = if stage == 0 { shared_length } else { sounds_per_block }
    Size(secrets.partition_point(secret => lexicon.lengths[secret] <= length))
  })

  var stage_ends = up_to + [Size(secrets.size)]
  stage_ends.dedup()
  var crowd = Crowd { secrets, heads, stage_ends }

  starts = table.sheet(min(sheet.reach, shared_length))
  pairs = crowd.count_each(lexicon, starts.guesses.map(guess => bound(0, false, guess, 0)))
  var bounds = sheet.guesses.map(guess => bound(pairs[starts.lanes[guess]], false, guess, 0))
  for guess in candidates {
    bounds[sheet.lanes[guess]] = bound(pairs[starts.lanes[guess]], true, guess, 0)
  }

  crowd.queue = Heap.of(bounds, (a, b) => a < b)
  crowd
}

// Returns the most promising guess in these lanes, and how many pairs it confuses. A later call may
// only have fewer lanes.
pub fn Crowd.best(edit self, lexicon: Lexicon, sheet: Sheet, lanes: [Bits]) -> (Member, Int)? {
  loop {
    var batch = List<Bound>()
    while batch.size < batch_size and @queue.peek() is some(lowest) {
      if has_lane(lanes, sheet.lanes[guess_of(lowest)]) {
        if stage_of(lowest) == @stage_ends.size - 1 { break }
        batch.push(lowest + 1)
      }

      @queue.pop((a, b) => a < b)
    }

    if batch.is_empty() {
      return @queue.peek().map(lowest => (guess_of(lowest), Int(pairs_of(lowest))))
    }

    for at, pairs in @count_each(lexicon, batch) {
      had = batch[at]
      @queue.push(bound(pairs, is_candidate(had), guess_of(had), stage_of(had)), (a, b) => a < b)
    }
  }
}

// Returns the pairs that each guess confuses at its stage.
fn Crowd.count_each(self, lexicon: Lexicon, bounds: [Bound]) -> List<u32> {
  most = @stage_ends[bounds.map(stage_of).max() else 0]
  var pairs = List.filled(bounds.size, u32(0))
  pairs.parallel_chunks(lookups_per_job.ceil_div(max(most, 1)), (first, edit job) => {
    var replies = List.filled(most.round_up(32), u16(0)), counts = List.filled(1 << 16, u16(0))
    for at, edit found in job {
      end = @stage_ends[stage_of(bounds[first + at])]
      if end == 0 { continue }
      largest = @pack_replies(lexicon, guess_of(bounds[first + at]), end, edit replies)
      found = confused_pairs(replies[..end], largest, edit counts)
    }
  })

  pairs
}

// Packs the replies of the first `end` secrets, and returns the largest that a wrong one can be.
simd fn Crowd.pack_replies(
  self,
  lexicon: Lexicon,
  guess: Member,
  end: Size,
  edit replies: [u16],
) -> Size {
  require end > 0

  length = min(lexicon.lengths[guess], lexicon.lengths[@secrets[end - 1]])
  if length > sounds_per_block {
    lexicon.pack_replies(guess, @secrets[..end], edit replies[..end])
    return (1 << 16) - 1
  }

  guessed = lexicon.heads[guess]
  var marks = [[u16(0); 32]; block_size], values = [[u16(0); 32]; block_size]
  for column in 0..block_size {
    marks[column] = [if guessed[column] == unmatched { 0 } else { u16(1) << column }; 32]
    values[column] = [guessed[column]; 32]
  }

  for index, columns in @heads[..end.ceil_div(32)] {
    var packed = [u16(0); 32]
    for column in 0..length * bits_per_sound {
      for k in 0..32 {
        packed[k] |= if columns[column][k] == values[column][k] { marks[column][k] } else { 0 }
      }
    }

    for k in 0..32 {
      packed[k] = if columns[own_lane][k] == guess { right } else { packed[k] }
    }

    replies[32 * index..][..32].copy_from(packed)
  }

  (1 << (length * bits_per_sound)) - 1
}

// `counts` is scratch space, which is all zeros between calls. No sum here can wrap, since a right
// guess leaves under 2^16 secrets to share a reply, and they make under 2^31 pairs.
fn confused_pairs(replies: [u16], largest: Size, edit counts: [u16]) -> u32 {
  require counts.size == 1 << 16

  var pairs: u32 = 0
  for reply in replies {
    pairs +%= u32(counts[reply])
    counts[reply] +%= 1
  }

  if largest < 16 * replies.size {
    counts[..largest + 1].fill(0)
    counts[right] = 0
  } else {
    for reply in replies { counts[reply] = 0 }
  }

  pairs
}
