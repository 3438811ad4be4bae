// Ranks the guesses for a large set of candidates, by counting the packed replies of each.
//
// A search only wants the best few, so most guesses are never counted in full. The pairs that a
// guess confuses among the shorter candidates are a lower bound, and usually a close one, since
// it's the short words that crowd together. Only a guess whose bound is the lowest is counted
// further.
import ./answers { Member, confuses, separates }
import ./game { bits_per_sound }
import ./lexicon {
  Block, Lexicon, Value, block_size, is_set, own_column, position_of, sounds_per_block, unmatched,
}
import ./replies { Bits, Sheet, Table, has_lane, is_on_in, is_sound_pick }

part proofs/bounds

// Guesses that start alike share their first count, which is of the candidates up to this long.
pub const shared_length = 3

// A job does at least this many lookups, to be worth waking a core for.
const lookups_per_job = 1 << 15

// A guess, and the pairs that it's known to confuse after some stage. The fields are packed so that
// a lower number is a more promising guess, and a candidate wins a tie.
type Bound = Int where it >= 0

inline fn bound(pairs: u32, is_candidate: Bool, guess: Member, stage: Size) -> Bound {
  require stage < 4
  claim guess_of(result) == guess and has_pairs(result) == (pairs > 0)

  (Int(pairs) << 19) | (Int(not is_candidate) << 18) | (Int(guess) << 2) | stage
}

inline fn pairs_of(bound: Bound) -> u32 {
  claim (result > 0) == has_pairs(bound)

  u32(bound >> 19)
}

inline fn is_candidate(bound: Bound) -> Bool { (bound >> 18) & 1 == 0 }
inline fn guess_of(bound: Bound) -> Member { Member((bound >> 2) & 0xffff) }
inline fn stage_of(bound: Bound) -> Size { bound & 3 }

// A stage counts this run of the secrets. Unless the run starts at 0, its pairs add to those of
// the stage before. The last stage counts them all.
data Stage { start: Size, end: Size }

// A number for each of 32 secrets.
type Vector = [u16; 32]

pub type Crowd {
  candidates: List<Member>,
  secrets: List<Member>,                      // The candidates, with the shortest first.
  heads: Frozen<List<[Vector; block_size]>>,  // Their first blocks, with a vector for each column.
  stages: List<Stage>,
  bulk_stage: Size,  // The last stage whose replies fit in one block, which makes it cheap.

  // Most guesses never come near the front, so they wait in no order. None of those is below
  // `horizon`.
  near: Heap<Bound> = Heap(),
  far: List<Bound> = [],
  horizon: Bound = 0,
}

// Each of these lanes has a bound, and a guess whose bound has any pairs does confuse some.
pub spec fn Crowd.is_for(
  self,
  lexicon: Lexicon,
  sheet: Sheet,
  candidates: [Member],
  lanes: [Bits],
) -> Bool {
  opaque

  @candidates == candidates
    and @is_laid_out(lexicon)
    and sheet.is_for(lexicon, candidates)
    and are_true(@near.items(), lexicon, candidates)
    and are_true(@far, lexicon, candidates)
    and is_heap(@near.items(), (a, b) => a < b)
    and (every bound in @far { bound >= @horizon })
    and every lane in 0..sheet.guesses.size {
      not is_on_in(lanes, lane)
        or has_bound(@near.items(), sheet, lane)
        or has_bound(@far, sheet, lane)
    }
}

pub fn Crowd.new(table: Table, sheet: Sheet, candidates: [Member]) -> Crowd {
  proved require sheet.is_for(table.lexicon, candidates) and is_set(candidates, table.size())
  claim every lanes: List<Bits> { result.is_for(table.lexicon, sheet, candidates, lanes) }

  lexicon = table.lexicon
  var secrets = copy candidates
  secrets.sort_by_int(secret => lexicon.lengths[secret])
  prove are_shortest_first(secrets, lexicon, candidates)
  heads = transposed_heads(lexicon, secrets)

  shared = count_up_to(lexicon, secrets, shared_length)
  next = count_up_to(lexicon, secrets, shared_length + 1)
  bulk = count_up_to(lexicon, secrets, sounds_per_block)
  var stages: List<Stage> = [Stage { start: 0, end: shared }]
  if shared > 0 and next > shared { stages.push(Stage { start: shared, end: next }) }
  if bulk > shared { stages.push(Stage { start: 0, end: bulk }) }
  bulk_stage = Size(stages.size - 1)
  if secrets.size > bulk { stages.push(Stage { start: 0, end: secrets.size }) }
  var crowd = Crowd { candidates, secrets, heads: Frozen.of(heads), stages, bulk_stage }
  prove crowd.is_laid_out(lexicon) and crowd.stages[0].end == shared

  starts = table.sheet(min(sheet.reach, shared_length))
  pairs = crowd.count_first_stage(lexicon, starts.guesses)
  prove every guess, lane in starts.lanes {
    pairs[lane] == 0 or not separates(lexicon.answers, guess, candidates)
  } by {
    lane_mates_fail_too(lexicon, starts, Member(guess), crowd.stage_secrets(0), candidates)
  }

  var far = sheet.guesses.map(guess => bound(pairs[starts.lanes[guess]], false, guess, 0))
  for guess in candidates {
    invariant far.size == sheet.guesses.size and are_true(far, lexicon, candidates)

    far[sheet.lanes[guess]] = bound(pairs[starts.lanes[guess]], true, guess, 0)
  }

  prove every lane in 0..far.size {
    sheet.lanes[guess_of(far[lane])] == lane and has_bound(far, sheet, lane)
  }

  crowd.far = far
  crowd
}

fn transposed_heads(lexicon: Lexicon, secrets: [Member]) -> List<[Vector; block_size]> {
  claim are_heads(result, lexicon, secrets, secrets.size)

  var heads = List.filled(secrets.size.ceil_div(32), [[unmatched; 32]; block_size])
  for at, secret in secrets {
    invariant are_heads(heads, lexicon, secrets, at)

    for column, value in lexicon.heads[secret] {
      invariant every done in 0..column {
        heads[at / 32][done][at % 32] == lexicon.heads[secret][done]
      }

      heads[at / 32][column][at % 32] = value
    }
  }

  heads
}

fn Crowd.count_first_stage(self, lexicon: Lexicon, guesses: [Member]) -> List<u32> {
  require @stages.size > 0
  claim result.size == guesses.size
  claim if @is_laid_out(lexicon) {
    every at, guess in guesses {
      result[at] == 0 or not separates(lexicon.answers, guess, @stage_secrets(0))
    }
  }

  var pairs = List.filled(guesses.size, u32(0))
  pairs.parallel_chunks(lookups_per_job.ceil_div(@stages[0].end + 1), (first, edit job) => {
    var counter = Counter {}
    for at in 0..job.size {
      invariant if @is_laid_out(lexicon) {
        every i in 0..at {
          job[i] == 0 or not separates(lexicon.answers, guesses[first + i], @stage_secrets(0))
        }
      }

      job[at] = @count(lexicon, guesses[first + at], 0, edit counter)
    }
  })

  pairs
}

fn count_up_to(lexicon: Lexicon, secrets: [Member], length: Size) -> Size {
  claim result <= secrets.size
    and (result == 0 or lexicon.lengths.get(secrets[result - 1]) is some(last) and last <= length)

  secrets.partition_point(secret => lexicon.lengths[secret] <= length)
}

// Returns the most promising guess in these lanes, and how many pairs it confuses. A later call may
// only have fewer lanes.
pub fn Crowd.best(
  edit self,
  lexicon: Lexicon,
  sheet: Sheet,
  candidates: [Member],
  lanes: [Bits],
) -> (Member, Int)? {
  proved require @is_for(lexicon, sheet, candidates, lanes)
  claim @is_for(lexicon, sheet, candidates, lanes)
    and is_sound_pick(result, lexicon, sheet, candidates, lanes)

  last_stage = @stages.size - 1
  var batch_size = 4
  loop {
    invariant @is_for(lexicon, sheet, candidates, lanes)

    var batch = List<Bound>()
    while batch.size < batch_size and @near.peek() is some(lowest) and lowest < @horizon {
      invariant @candidates == candidates and @is_for_with(batch, lexicon, sheet, lanes)

      if has_lane(lanes, sheet.lanes[guess_of(lowest)]) {
        if stage_of(lowest) == last_stage {
          if batch.is_empty() {
            proof lowest_is_sound(self, lexicon, sheet, lanes, lowest)
            return (guess_of(lowest), Int(pairs_of(lowest)))
          }

          break
        }

        batch.push(lowest)
      }

      @near.pop((a, b) => a < b)
    }

    prove @is_for_with(batch, lexicon, sheet, lanes)
    if not batch.is_empty() {
      @tighten(lexicon, edit batch, last_stage)
      prove @is_for_with(batch, lexicon, sheet, lanes)
      for at, exact in batch {
        invariant @candidates == candidates and @is_for_with(batch[at..], lexicon, sheet, lanes)

        prove batch[at..] == [exact] + batch[at + 1..]
        @near.push(exact, (a, b) => a < b)
      }

      batch_size = max(batch_size, 2 * batch.size)
    } else if @far.is_empty() and @near.is_empty() {
      return none
    } else {
      @far.retain(bound => has_lane(lanes, sheet.lanes[guess_of(bound)]))
      prove @is_for_with([], lexicon, sheet, lanes)
      @raise_horizon(lexicon, sheet, lanes)
    }
  }
}

// Moves the horizon a little past the lowest bound, and brings near the guesses that stay below it
// through the cheap stages.
fn Crowd.raise_horizon(edit self, lexicon: Lexicon, sheet: Sheet, lanes: [Bits]) {
  proved require @is_for_with([], lexicon, sheet, lanes)
  claim @candidates == old @candidates and @is_for_with([], lexicon, sheet, lanes)

  lowest = @far.min() else {
    @horizon = Int.max_value()
    return
  }

  horizon = bound(pairs_of(lowest) + pairs_of(lowest) / 8 + 1, true, 0, 0)
  @horizon = horizon
  var batch = @far.filter(bound => bound < horizon)
  @far.retain(bound => bound >= horizon)
  prove @is_for_with(batch, lexicon, sheet, lanes)
  @tighten(lexicon, edit batch, @bulk_stage)
  prove @is_for_with(batch, lexicon, sheet, lanes)
  for at, bound in batch {
    invariant @candidates == old @candidates
      and @horizon == horizon
      and @is_for_with(batch[at..], lexicon, sheet, lanes)

    prove batch[at..] == [bound] + batch[at + 1..]
    if bound < horizon { @near.push(bound, (a, b) => a < b) } else { @far.push(bound) }
  }
}

// Takes each bound through the stages up to this one, or until it reaches the horizon.
fn Crowd.tighten(self, lexicon: Lexicon, edit bounds: [Bound], final_stage: Size) {
  claim are_tightened(bounds, old bounds, self, lexicon, bounds.size)

  job_size = max(lookups_per_job.ceil_div(8 * @stages[final_stage].end + 1), bounds.size / 32)
  bounds.parallel_chunks(job_size, (first, edit job) => {
    invariant are_tightened(bounds, old bounds, self, lexicon, first)

    var counter = Counter {}
    for at in 0..job.size {
      job[at] = @tightened(lexicon, job[at], final_stage, edit counter)
    }
  })
}

inline fn Crowd.tightened(
  self,
  lexicon: Lexicon,
  loose: Bound,
  final_stage: Size,
  edit counter: Counter,
) -> Bound {
  claim is_tightened(result, loose, self, lexicon)

  var known = loose
  while stage_of(known) < final_stage and known < @horizon {
    stage = stage_of(known) + 1
    earlier = if @stages[stage].start > 0 { pairs_of(known) } else { 0 }
    pairs = earlier + @count(lexicon, guess_of(known), stage, edit counter)
    prove if @is_laid_out(lexicon) {
      every secret in @stage_secrets(stage) { @candidates.has(secret) }
    }

    known = bound(pairs, is_candidate(known), guess_of(known), stage)
  }

  known
}

// Returns the pairs that the guess confuses among one stage's secrets.
fn Crowd.count(self, lexicon: Lexicon, guess: Member, stage: Size, edit counter: Counter) -> u32 {
  claim if @is_laid_out(lexicon) and result > 0 {
    not separates(lexicon.answers, guess, @stage_secrets(stage))
  }

  Stage { start, end } = @stages[stage]
  if end == 0 { return 0 }
  counter.replies.grow_to(end.round_up(32), 0)
  length = min(lexicon.lengths[guess], lexicon.lengths[@secrets[end - 1]])
  if length > sounds_per_block {
    lexicon.pack_replies(guess, @candidates, edit counter.replies[..end])

    return counter.confused_pairs(0, end, end)
  }

  marks = length * bits_per_sound
  pack_replies(
    lexicon.heads[guess],
    marks,
    @heads[start / 32..end.ceil_div(32)],
    edit counter.replies[start / 32 * 32..],
  )
  prove if @is_laid_out(lexicon) {
    every at in start..end {
      is_packed(counter.replies[at], lexicon.heads[guess], marks, lexicon.heads[@secrets[at]])
    }
  } by {
    prove every at in start..end {
      is_packed(counter.replies[at], lexicon.heads[guess], marks, lexicon.heads[@secrets[at]])
    } by {
      (index, k) = (at / 32 - start / 32, at % 32)
      prove head_in(@heads[at / 32], k) == lexicon.heads[@secrets[at]]
    }
  }

  prove if @is_laid_out(lexicon) {
    every j in start..end {
      every i in start..j {
        counter.replies[i] != counter.replies[j]
          or confuses(lexicon.answers, guess, @secrets[i], @secrets[j])
      }
    }
  } by {
    prove every j in start..end {
      every i in start..j {
        if counter.replies[i] == counter.replies[j] {
          confuses(lexicon.answers, guess, @secrets[i], @secrets[j])
        }
      }
    } by {
      packed_alike(lexicon, guess, @secrets[i], @secrets[j], length, counter.replies[i])
    }
  }

  counter.confused_pairs(start, end, (1 << marks) + 1)
}

// Packs the first `marks` marks of 32 replies at a time. A right guess gets the next bit alone.
simd fn pack_replies(
  guess: Block,
  marks: Size,
  heads: [[Vector; block_size]],
  edit replies: [u16],
) {
  require marks < block_size
  claim every index, columns in heads {
    every k in 0..32 {
      32 * index + k < replies.size
        and is_packed(replies[32 * index + k], guess, marks, head_in(columns, k))
    }
  }

  // No value is this large, so it stands in for those that can't match.
  var values = [[Value.max_value(); 32]; block_size]
  for column in 0..marks {
    if guess[column] != unmatched { values[column] = [guess[column]; 32] }
  }

  right = u16(1) << marks
  for index, columns in heads {
    var packed = [u16(0); 32]
    for position in 0..sounds_per_block {
      invariant every k in 0..32 {
        has_marks(packed[k], guess, marks, head_in(columns, k), position * bits_per_sound)
      }

      if position * bits_per_sound >= marks { break }
      for bit in 0..bits_per_sound {
        invariant every k in 0..32 {
          has_marks(packed[k], guess, marks, head_in(columns, k), position * bits_per_sound + bit)
        }

        column = position * bits_per_sound + bit
        set_where_equal(edit packed, column, columns[column], values[column])
        prove every k in 0..32 {
          has_marks(packed[k], guess, marks, head_in(columns, k), column + 1)
        }
      }
    }

    for k in 0..32 {
      packed[k] = if columns[own_column][k] == guess[own_column] { right } else { packed[k] }
    }

    replies[32 * index..][..32].copy_from(packed)
  }
}

inline fn set_where_equal(edit packed: Vector, column: Size, a: Vector, b: Vector) {
  require column < block_size
  claim every k in 0..32 {
    packed[k] == if a[k] == b[k] { (old packed)[k] | (u16(1) <<% column) } else { (old packed)[k] }
  }

  for k in 0..32 {
    packed[k] = if a[k] == b[k] { packed[k] | (u16(1) << column) } else { packed[k] }
  }
}

// A job's scratch space. `counts` is indexed by reply.
type Counter { replies: List<u16> = [], counts: List<u32> = [] }
  claim every count in @counts { count == 0 }

// The replies from `start` to `end` have to be below `limit`.
fn Counter.confused_pairs(edit self, start: Size, end: Size, limit: Size) -> u32 {
  claim @replies == old @replies and start <= end <= @replies.size
  claim result == 0 or any j in start..end {
    any i in start..j { @replies[i] == @replies[j] }
  }

  @counts.grow_to(limit, 0)
  count_repeats(@replies[start..end], edit @counts[..limit])
}

inline fn count_repeats(replies: [u16], edit counts: [u32]) -> u32 {
  proved require every count in counts { count == 0 }
  claim every count in counts { count == 0 }
  claim result == 0 or any j in 0..replies.size {
    any i in 0..j { replies[i] == replies[j] }
  }

  // No sum here can wrap, since 2^16 secrets make under 2^31 pairs.
  var pairs: u32 = 0
  for at, reply in replies {
    invariant every other, count in counts {
      count == 0 or any i in 0..at { replies[i] == other }
    }

    pairs +%= counts[reply]
    counts[reply] +%= 1
  }

  if counts.size < 8 * replies.size {
    counts.fill(0)
  } else {
    for reply in replies { counts[reply] = 0 }
  }

  pairs
}
