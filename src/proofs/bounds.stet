// Why no guess can tell a crowd apart if the one with the lowest bound can't.
part of crowds

spec fn has_pairs(bound: Bound) -> Bool { bound >= 1 << 19 }

spec fn is_true(bound: Bound, lexicon: Lexicon, candidates: [Member]) -> Bool {
  guess_of(bound) < lexicon.size()
    and not (has_pairs(bound) and separates(lexicon.answers, guess_of(bound), candidates))
}

spec fn are_true(bounds: [Bound], lexicon: Lexicon, candidates: [Member]) -> Bool {
  every bound in bounds { is_true(bound, lexicon, candidates) }
}

spec fn has_bound(bounds: [Bound], sheet: Sheet, lane: Int) -> Bool {
  any bound in bounds { sheet.is_right(lane, guess_of(bound)) }
}

// As `is_for`, while the bounds in `batch` have been taken out.
spec fn Crowd.is_for_with(
  self,
  batch: [Bound],
  lexicon: Lexicon,
  sheet: Sheet,
  lanes: [Bits],
) -> Bool {
  @is_laid_out(lexicon)
    and sheet.is_for(lexicon, @candidates)
    and are_true(@near.items(), lexicon, @candidates)
    and are_true(@far, lexicon, @candidates)
    and are_true(batch, lexicon, @candidates)
    and is_heap(@near.items(), (a, b) => a < b)
    and (every bound in @far { bound >= @horizon })
    and every lane in 0..sheet.guesses.size {
      not is_on_in(lanes, lane)
        or has_bound(@near.items(), sheet, lane)
        or has_bound(@far, sheet, lane)
        or has_bound(batch, sheet, lane)
    }
}

spec fn is_tightened(bound: Bound, loose: Bound, crowd: Crowd, lexicon: Lexicon) -> Bool {
  guess_of(bound) == guess_of(loose)
    and if crowd.is_laid_out(lexicon) and is_true(loose, lexicon, crowd.candidates) {
      is_true(bound, lexicon, crowd.candidates)
    }
}

spec fn are_tightened(
  bounds: [Bound],
  before: [Bound],
  crowd: Crowd,
  lexicon: Lexicon,
  done: Int,
) -> Bool {
  bounds.size == before.size and every at, loose in before {
    if at < done { is_tightened(bounds[at], loose, crowd, lexicon) } else { bounds[at] == loose }
  }
}

spec fn are_shortest_first(secrets: [Member], lexicon: Lexicon, candidates: [Member]) -> Bool {
  secrets.size == candidates.size
    and (every secret in secrets { secret < lexicon.size() and candidates.has(secret) })
    and (every secret in candidates { secrets.has(secret) })
    and every j in 0..secrets.size {
      every i in 0..j {
        secrets[i] != secrets[j] and lexicon.lengths[secrets[i]] <= lexicon.lengths[secrets[j]]
      }
    }
}

spec fn are_heads(
  heads: [[Vector; block_size]],
  lexicon: Lexicon,
  secrets: [Member],
  done: Int,
) -> Bool {
  heads.size == (secrets.size + 31) / 32 and every at in 0..min(done, secrets.size) {
    secrets[at] < lexicon.size() and every column in 0..block_size {
      heads[at / 32][column][at % 32] == lexicon.heads[secrets[at]][column]
    }
  }
}

spec fn Crowd.is_laid_out(self, lexicon: Lexicon) -> Bool {
  is_laid_out(@candidates, @secrets, @heads, @stages, lexicon)
}

spec fn is_laid_out(
  candidates: [Member],
  secrets: [Member],
  heads: [[Vector; block_size]],
  stages: [Stage],
  lexicon: Lexicon,
) -> Bool {
  opaque

  is_set(candidates, lexicon.size())
    and are_shortest_first(secrets, lexicon, candidates)
    and are_heads(heads, lexicon, secrets, secrets.size)
    and every stage in stages { stage.end <= secrets.size }
}

// The secrets up to a stage's end.
spec fn Crowd.stage_secrets(self, stage: Int) -> [Member] {
  @secrets.first_items(@stages.get(stage)?.end else 0)
}

proof fn lane_mates_fail_too(
  lexicon: Lexicon,
  sheet: Sheet,
  guess: Member,
  secrets: [Member],
  candidates: [Member],
) {
  require sheet.is_for(lexicon, secrets),
    guess < lexicon.size(),
    every secret in secrets { candidates.has(secret) }
  claim if separates(lexicon.answers, guess, candidates) {
    separates(lexicon.answers, sheet.guesses[sheet.lanes[guess]], secrets)
  }

  prove every a in secrets {
    every b in secrets {
      confuses(lexicon.answers, guess, a, b)
        == confuses(lexicon.answers, sheet.guesses[sheet.lanes[guess]], a, b)
    }
  } by {
    sheet.lane_stands_for(lexicon, guess, a, b)
  }
}

proof fn lowest_is_sound(
  crowd: Crowd,
  lexicon: Lexicon,
  sheet: Sheet,
  lanes: [Bits],
  lowest: Bound,
) {
  require crowd.is_for_with([], lexicon, sheet, lanes),
    crowd.near.items().first() == lowest,
    lowest < crowd.horizon
  claim if has_pairs(lowest) {
    every guess, lane in sheet.lanes {
      not (is_on_in(lanes, lane) and separates(lexicon.answers, guess, crowd.candidates))
    }
  }

  near = crowd.near.items()
  if has_pairs(lowest) {
    prove every guess, lane in sheet.lanes {
      not (is_on_in(lanes, lane) and separates(lexicon.answers, guess, crowd.candidates))
    } by {
      prove every bound in near + crowd.far {
        if sheet.is_right(lane, guess_of(bound)) {
          not separates(lexicon.answers, guess, crowd.candidates)
        }
      } by {
        prove has_pairs(bound) and is_true(bound, lexicon, crowd.candidates)
        prove every a in crowd.candidates {
          every b in crowd.candidates {
            confuses(lexicon.answers, guess, a, b)
              == confuses(lexicon.answers, guess_of(bound), a, b)
          }
        } by {
          sheet.lane_stands_for(lexicon, Member(guess), a, b)
        }
      }
    }
  }
}

spec fn head_in(columns: [Vector; block_size], k: Int) -> Block {
  opaque

  claim if 0 <= k < 32 {
    every column in 0..block_size { result[column] == columns[column][k] }
  }

  var head = [unmatched; block_size]
  if not (0 <= k < 32) { return head }
  for column in 0..block_size { head[column] = columns[column][k] }
  head
}

// The reply has the marks of the columns before `end`, if the secret's values are real ones.
spec fn has_marks(reply: u16, guess: Block, marks: Int, secret: Block, end: Int) -> Bool {
  (any column in 0..own_column { secret[column] == Value.max_value() })
    or every column in 0..block_size {
      has_bit(reply, column)
        == (column < min(end, marks)
          and guess[column] != unmatched
          and guess[column] == secret[column])
    }
}

spec fn is_packed(reply: u16, guess: Block, marks: Int, secret: Block) -> Bool {
  opaque

  if guess[own_column] == secret[own_column] {
    has_bit(reply, marks)
  } else {
    has_marks(reply, guess, marks, secret, own_column)
  }
}

proof fn packed_alike(
  lexicon: Lexicon,
  guess: Member,
  a: Member,
  b: Member,
  length: Size,
  reply: u16,
) {
  require guess < lexicon.size(),
    a < lexicon.size(),
    b < lexicon.size(),
    a != b,
    length <= sounds_per_block
  require lexicon.lengths[guess] <= length or max(lexicon.lengths[a], lexicon.lengths[b]) <= length
  require is_packed(reply, lexicon.heads[guess], length * bits_per_sound, lexicon.heads[a]),
    is_packed(reply, lexicon.heads[guess], length * bits_per_sound, lexicon.heads[b])
  claim confuses(lexicon.answers, guess, a, b)

  lexicon.head_is_block(a)
  prove every column in 0..own_column {
    lexicon.heads[a][column] != Value.max_value() and lexicon.heads[b][column] != Value.max_value()
  } by {
    lexicon.value_is_in_range(b, column)
  }

  prove every column: Size {
    lexicon.has_mark(guess, a, column) == lexicon.has_mark(guess, b, column)
  } by {
    lexicon.value_is_in_range(guess, column)
    lexicon.value_is_in_range(a, column)
    lexicon.value_is_in_range(b, column)
  }

  lexicon.marks_are_replies(guess, a, b)
}
