// Ranks the guesses for a large set of candidates, by counting the packed replies of each.
//
// A search only wants the best few, so most guesses are never counted in full. The pairs that a
// guess confuses among the shorter candidates are a lower bound, and usually a close one, since
// it's the short words that crowd together. Only a guess whose bound is the lowest is counted
// further.
import ./game { bits_per_sound }
import ./lexicon {
  Block, Lexicon, Member, Value, block_size, own_lane, sounds_per_block, unmatched,
}
import ./replies { Bits, Sheet, Table, has_lane }

// Guesses that start alike share their first count, which is of the candidates up to this long.
pub const shared_length = 3

// A job does at least this many lookups, to be worth waking a core for.
const lookups_per_job = 1 << 15

// A guess, and the pairs that it's known to confuse after some stage. The fields are packed so that
// a lower number is a more promising guess, and a candidate wins a tie.
type Bound = Int where it >= 0

inline fn bound(pairs: u32, is_candidate: Bool, guess: Member, stage: Size) -> Bound {
  (Int(pairs) << 19) | (Int(not is_candidate) << 18) | (Int(guess) << 2) | stage
}

inline fn pairs_of(bound: Bound) -> u32 { u32(bound >> 19) }
inline fn is_candidate(bound: Bound) -> Bool { (bound >> 18) & 1 == 0 }
inline fn guess_of(bound: Bound) -> Member { Member((bound >> 2) & 0xffff) }
inline fn stage_of(bound: Bound) -> Size { bound & 3 }

// A stage counts this run of the secrets. Unless the run starts at 0, its pairs add to those of
// the stage before. The last stage counts them all.
data Stage { start: Size, end: Size }

type Lanes = [u16; 32]

pub type Crowd {
  candidates: List<Member>,
  secrets: List<Member>,                     // The candidates, with the shortest first.
  heads: Frozen<List<[Lanes; block_size]>>,  // Their first blocks, with a vector for each column.
  stages: List<Stage>,
  bulk_stage: Size,  // The last stage whose replies fit in one block, which makes it cheap.

  // Most guesses never come near the front, so they wait in no order. None of those is below
  // `horizon`.
  near: Heap<Bound> = Heap(),
  far: List<Bound> = [],
  horizon: Bound = 0,
}

pub fn Crowd.new(table: Table, sheet: Sheet, candidates: [Member]) -> Crowd {
  lexicon = table.lexicon
  var secrets = copy candidates
  secrets.sort_by_int(secret => lexicon.lengths[secret])
  var heads = List.filled(secrets.size.ceil_div(32), [[unmatched; 32]; block_size])
  for at, secret in secrets {
    for column, value in lexicon.heads[secret] { heads[at / 32][column][at % 32] = value }
  }

  shared = count_up_to(lexicon, secrets, shared_length)
  next = count_up_to(lexicon, secrets, shared_length + 1)
  bulk = count_up_to(lexicon, secrets, sounds_per_block)
  var stages: List<Stage> = [Stage { start: 0, end: shared }]
  if shared > 0 and next > shared { stages.push(Stage { start: shared, end: next }) }
  if bulk > shared { stages.push(Stage { start: 0, end: bulk }) }
  bulk_stage = Size(stages.size - 1)
  if secrets.size > bulk { stages.push(Stage { start: 0, end: secrets.size }) }
  var crowd = Crowd { candidates, secrets, heads: Frozen.of(heads), stages, bulk_stage }

  starts = table.sheet(min(sheet.reach, shared_length))
  var pairs = List.filled(starts.guesses.size, u32(0))
  pairs.parallel_chunks(lookups_per_job.ceil_div(shared + 1), (first, edit job) => {
    var counter = Counter {}
    for at, edit found in job {
      found = crowd.count(lexicon, starts.guesses[first + at], 0, edit counter)
    }
  })

  crowd.far = sheet.guesses.map(guess => bound(pairs[starts.lanes[guess]], false, guess, 0))
  for guess in candidates {
    crowd.far[sheet.lanes[guess]] = bound(pairs[starts.lanes[guess]], true, guess, 0)
  }

  crowd
}

fn count_up_to(lexicon: Lexicon, secrets: [Member], length: Size) -> Size {
  secrets.partition_point(secret => lexicon.lengths[secret] <= length)
}

// Returns the most promising guess in these lanes, and how many pairs it confuses. A later call may
// only have fewer lanes.
pub fn Crowd.best(edit self, lexicon: Lexicon, sheet: Sheet, lanes: [Bits]) -> (Member, Int)? {
  last_stage = @stages.size - 1
  var batch_size = 4
  loop {
    var batch = List<Bound>()
    while batch.size < batch_size and @near.peek() is some(lowest) and lowest < @horizon {
      if has_lane(lanes, sheet.lanes[guess_of(lowest)]) {
        if stage_of(lowest) == last_stage {
          if batch.is_empty() { return (guess_of(lowest), Int(pairs_of(lowest))) }
          break
        }

        batch.push(lowest)
      }

      @near.pop((a, b) => a < b)
    }

    if not batch.is_empty() {
      @tighten(lexicon, edit batch, last_stage)
      for exact in batch { @near.push(exact, (a, b) => a < b) }
      batch_size = max(batch_size, 2 * batch.size)
    } else if @far.is_empty() and @near.is_empty() {
      return none
    } else {
      @far.retain(bound => has_lane(lanes, sheet.lanes[guess_of(bound)]))
      @raise_horizon(lexicon)
    }
  }
}

// Moves the horizon a little past the lowest bound, and brings near the guesses that stay below it
// through the cheap stages.
fn Crowd.raise_horizon(edit self, lexicon: Lexicon) {
  lowest = @far.min() else {
    @horizon = Int.max_value()
    return
  }

  horizon = bound(pairs_of(lowest) + pairs_of(lowest) / 8 + 1, true, 0, 0)
  @horizon = horizon
  var batch = @far.filter(bound => bound < horizon)
  @far.retain(bound => bound >= horizon)
  @tighten(lexicon, edit batch, @bulk_stage)
  for bound in batch {
    if bound < horizon { @near.push(bound, (a, b) => a < b) } else { @far.push(bound) }
  }
}

// Takes each bound through the stages up to this one, or until it reaches the horizon.
fn Crowd.tighten(self, lexicon: Lexicon, edit bounds: [Bound], final_stage: Size) {
  job_size = max(lookups_per_job.ceil_div(8 * @stages[final_stage].end + 1), bounds.size / 32)
  bounds.parallel_chunks(job_size, (_, edit job) => {
    var counter = Counter {}
    for edit known in job {
      while stage_of(known) < final_stage and known < @horizon {
        stage = stage_of(known) + 1
        earlier = if @stages[stage].start > 0 { pairs_of(known) } else { 0 }
        pairs = earlier + @count(lexicon, guess_of(known), stage, edit counter)
        known = bound(pairs, is_candidate(known), guess_of(known), stage)
      }
    }
  })
}

// Returns the pairs that the guess confuses among one stage's secrets.
fn Crowd.count(self, lexicon: Lexicon, guess: Member, stage: Size, edit counter: Counter) -> u32 {
  Stage { start, end } = @stages[stage]
  if end == 0 { return 0 }
  counter.replies.grow_to(end.round_up(32), 0)
  length = min(lexicon.lengths[guess], lexicon.lengths[@secrets[end - 1]])
  if length > sounds_per_block {
    lexicon.pack_replies(guess, @candidates, edit counter.replies[..end])
    return counter.confused_pairs(0, end, end)
  }

  marks = length * bits_per_sound
  pack_replies(
    lexicon.heads[guess],
    marks,
    @heads[start / 32..end.ceil_div(32)],
    edit counter.replies[start / 32 * 32..],
  )
  counter.confused_pairs(start, end, (1 << marks) + 1)
}

// Packs the first `marks` marks of 32 replies at a time. A right guess gets the next bit alone.
simd fn pack_replies(guess: Block, marks: Size, heads: [[Lanes; block_size]], edit replies: [u16]) {
  require marks < block_size

  // No value is this large, so it stands in for those that can't match.
  var values = [[Value.max_value(); 32]; block_size]
  for column in 0..marks {
    if guess[column] != unmatched { values[column] = [guess[column]; 32] }
  }

  right = u16(1) << marks
  for index, columns in heads {
    var packed = [u16(0); 32]
    for position in 0..sounds_per_block {
      if position * bits_per_sound >= marks { break }
      for bit in 0..bits_per_sound {
        column = position * bits_per_sound + bit
        for k in 0..32 {
          packed[k] = if columns[column][k] == values[column][k] {
            packed[k] | (u16(1) << column)
          } else {
            packed[k]
          }
        }
      }
    }

    for k in 0..32 {
      packed[k] = if columns[own_lane][k] == guess[own_lane] { right } else { packed[k] }
    }

    replies[32 * index..][..32].copy_from(packed)
  }
}

// A job's scratch space. `counts` is indexed by reply, and is all zeros between calls.
type Counter { replies: List<u16> = [], counts: List<u32> = [] }

// The replies from `start` to `end` have to be below `limit`.
fn Counter.confused_pairs(edit self, start: Size, end: Size, limit: Size) -> u32 {
  @counts.grow_to(limit, 0)
  replies = @replies[start..end]
  edit counts = @counts[..limit]

  // No sum here can wrap, since 2^16 secrets make under 2^31 pairs.
  var pairs: u32 = 0
  for reply in replies {
    pairs +%= counts[reply]
    counts[reply] +%= 1
  }

  if limit < 8 * replies.size {
    counts.fill(0)
  } else {
    for reply in replies { counts[reply] = 0 }
  }

  pairs
}
