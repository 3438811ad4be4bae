// A slow model of the search, starts and families included, on plain lists and the game's own
// replies. The real one has to make the same choices and count the same steps, so that it prints
// the same tree. This shares none of its code, so that one slip can't change both.
import ./answers { Answer }
import ./game { Sound }

pub data Rating { confused_pairs: Int, branch_count: Int }

// Equal replies to one guess have equal numbers, and a right guess gets 0.
pub type Replies { numbers: List<List<Int>> }

pub fn Replies.new(answers: [Answer]) -> Replies {
  numbers = List.filled_by(answers.size, guess => {
    var seen = Map<game.Reply, Int>()
    List.filled_by(answers.size, secret => {
      if secret == guess { return 0 }
      unused = seen.size + 1
      seen.get_or_insert(game.reply(answers[guess].sounds, answers[secret].sounds), unused)
    })
  })

  Replies { numbers }
}

// The candidates that give each wrong reply, with the largest part first.
pub fn Replies.split(self, guess: Size, candidates: [Size]) -> List<List<Size>> {
  candidates
    .filter(secret => secret != guess)
    .group_by(secret => @numbers[guess][secret])
    .values()
    .sorted_by(part => -part.size)
}

pub fn Replies.rate(self, guess: Size, candidates: [Size]) -> Rating {
  parts = @split(guess, candidates)
  confused_pairs = parts.sum(part => part.size * (part.size - 1) / 2)
  Rating { confused_pairs, branch_count: parts.size }
}

pub fn Replies.tells_any_apart(self, guess: Size, secrets: [Size]) -> Bool {
  secrets.any(secret => @numbers[guess][secret] != @numbers[guess][secrets[0]])
}

pub fn Replies.guesses(self) -> List<Size> { List.filled_by(@numbers.size, guess => Size(guess)) }

// The guesses that tell any of the candidates apart, with the most promising first.
pub fn Replies.ranked(self, candidates: [Size]) -> List<Size> {
  pairs = @guesses().map(guess => @rate(guess, candidates).confused_pairs)
  @guesses()
    .filter(guess => @tells_any_apart(guess, candidates))
    .sorted_by(guess => 2 * pairs[guess] - Int(candidates.has(guess)))
}

pub fn Replies.separator(self, candidates: [Size]) -> Size? {
  (candidates + @guesses()).first_where(guess => {
    Set.of(candidates.map(secret => @numbers[guess][secret])).size == candidates.size
  })
}

pub fn Replies.counting_bound(self, candidates: [Size]) -> Int {
  widest = @guesses().map(guess => @rate(guess, candidates).branch_count).max() else 0
  var guesses = 1, findable = 1
  while findable < candidates.size {
    findable = 1 + widest * findable
    guesses += 1
  }

  guesses
}

// The sets of nine or more secrets that differ only in one feature of one sound.
pub fn families(answers: [Answer], secrets: [Size]) -> List<List<Size>> {
  var found = Set<List<Size>>()
  for first in secrets {
    others =
      secrets.group_by(other => only_difference(answers[first].sounds, answers[other].sounds))
    for difference, members in others {
      if difference is not none and members.size >= 8 { found.add((members + [first]).sorted()) }
    }
  }

  found.keys().sorted()
}

// Returns the sound's position and the feature's.
fn only_difference(a: [Sound], b: [Sound]) -> (Int, Int)? {
  if a.size != b.size { return none }
  var differences = List<(Int, Int)>()
  for at in 0..a.size {
    if a[at].voicing != b[at].voicing { differences.push((at, 0)) }
    if a[at].place != b[at].place { differences.push((at, 1)) }
    if a[at].manner != b[at].manner { differences.push((at, 2)) }
  }

  if differences.size == 1 { differences[0] } else { none }
}

pub type Trie { ends_knot: Bool = false, edges: List<Edge> = [] }

type Edge { member: Size, rest: Trie }

pub fn Trie.new() -> Trie { Trie {} }

pub fn Trie.add(edit self, knot: [Size]) {
  member = knot.first() else {
    @ends_knot = true
    return
  }

  at = @edges.find_where(edge => edge.member == member) else @edges.size
  if at == @edges.size { @edges.push(Edge { member, rest: Trie {} }) }
  @edges[at].rest.add(knot[1..])
}

pub fn Trie.find_inside(self, candidates: [Size], edit steps: Int) -> List<Size>? {
  if @ends_knot { return List<Size>() }
  steps += @edges.size
  for edge in @edges {
    if candidates.has(edge.member) and edge.rest.find_inside(candidates, edit steps) is some(rest) {
      return [edge.member] + rest
    }
  }

  none
}

// `guesses` has the tree's guess for each of its sets of candidates, apart from a named start.
pub data Outcome {
  guesses: Map<List<Size>, Size>,
  lower_bound: Int,
  start_bound: Int,
  steps_left: Int,
}

data Choice { guess: Size, depth: Int }

type Attempt = solved(depth: Int) | stuck(List<Size>)

type OutOfSteps {}

type Search {
  replies: Replies,
  size: Size,
  lengths: List<Size>,
  families: List<List<Size>>,
  steps_left: Int,
  lower_bound: Int = 1,
  choices: Map<List<Size>, Choice> = Map(),
  knots: Map<Int, Trie> = Map(),
}

pub fn run(answers: [Answer], secrets: [Size], max_steps: Int, start: Size?) -> Outcome {
  var search = Search {
    replies: Replies.new(answers),
    size: answers.size,
    lengths: answers.map(answer => answer.sounds.size),
    families: families(answers, secrets),
    steps_left: max_steps,
  }

  var guesses = Map<List<Size>, Size>(), pending: List<List<Size>> = [secrets]
  start_bound = match start {
    some(named) => {
      pending = search.replies.split(named, secrets)
      search.run_after(secrets, pending)
    }
    none => search.run_freely(secrets)
  }

  while pending.pop() is some(candidates) {
    choice = search.choices.get(candidates) else panic("the plan covers every branch")
    guesses[candidates] = choice.guess
    pending.append(search.replies.split(choice.guess, candidates))
  }

  Outcome { guesses, lower_bound: search.lower_bound, start_bound, steps_left: search.steps_left }
}

fn Search.run_freely(edit self, secrets: [Size]) -> Int {
  var depth = @choose_greedily(secrets)
  while @lower_bound < depth {
    attempt = @solve(secrets, depth - 1, 0) catch OutOfSteps(_) { break }
    match attempt {
      :solved(shallower) => depth = shallower
      :stuck(_) => @raise_bound(depth)
    }
  }

  @lower_bound
}

// `parts` are the branches of the named first guess.
fn Search.run_after(edit self, secrets: [Size], parts: [List<Size>]) -> Int {
  @raise_bound(min(secrets.size, 2))
  if @replies.separator(secrets) is none { _ = @most_promising(secrets) }
  var depth = 1
  for part in parts { depth = max(depth, 1 + @choose_greedily(part)) }
  while depth > max(@lower_bound, 4) {
    depth = (@depth_within(secrets, parts, depth - 1) catch OutOfSteps(_) {
      return max(@lower_bound, 4)
    }) else break
  }

  if @lower_bound < depth {
    attempt = @solve(secrets, depth - 1, 0) catch OutOfSteps(_) { return depth }
    if attempt is :stuck(_) { @raise_bound(depth) }
  }

  depth
}

fn Search.depth_within(edit self, secrets: [Size], parts: [List<Size>], limit: Int) -> Int? {
  var depth = 1
  for part in parts {
    ranking_steps = if part == secrets { 0 } else { @steps_to_rank(part) }
    :solved(below) = @solve(part, limit - 1, ranking_steps) else return none
    depth = max(depth, 1 + below)
  }

  depth
}

fn Search.raise_bound(edit self, guesses: Int) { @lower_bound = max(@lower_bound, guesses) }

fn Search.choose_greedily(edit self, candidates: [Size]) -> Int {
  @raise_bound(min(candidates.size, 2))
  guess = @replies.separator(candidates) else @most_promising(candidates)
  var depth = 1
  for part in @replies.split(guess, candidates) { depth = max(depth, 1 + @choose_greedily(part)) }
  @choices[candidates] = Choice { guess, depth }
  depth
}

// No guess tells all of these candidates apart, so they need at least three.
fn Search.most_promising(edit self, candidates: [Size]) -> Size {
  @raise_bound(max(@replies.counting_bound(candidates), 3))
  @replies.ranked(candidates)[0]
}

fn Search.steps_to_rank(self, candidates: [Size]) -> Int {
  @size * (candidates.sum(secret => @lengths[secret]) * min(candidates.size, 256) / 256)
}

fn Search.solve(edit self, candidates: [Size], limit: Int, ranking_steps: Int) -> Attempt {
  if @choices.get(candidates) is some(known) and known.depth <= limit {
    return :solved(known.depth)
  }

  if @known_knot(candidates, limit) is some(knot) { return :stuck(knot) }
  @spend(ranking_steps)
  if @is_separable(candidates, 0) { return :solved(@choose_greedily(candidates)) }
  if limit > 2 { return @try_guesses(candidates, limit) }
  var count = candidates.size
  while not @is_separable(candidates[..count / 2], @steps_to_rank(candidates[..count / 2])) {
    count /= 2
  }

  :stuck(candidates[..count])
}

fn Search.is_separable(edit self, candidates: [Size], ranking_steps: Int) -> Bool {
  @spend(@size + ranking_steps)
  @replies.separator(candidates) is not none
}

fn Search.try_guesses(edit self, candidates: [Size], limit: Int) -> Attempt {
  @spend(candidates.size * @size)
  if @replies.counting_bound(candidates) > limit { return :stuck(candidates) }
  var guesses = @replies.ranked(candidates), tangle = Set<Size>()
  while guesses.first() is some(guess) {
    attempt = @try_guess(guess, candidates, limit)
    :stuck(knot) = attempt else return attempt
    tangle.extend(knot)
    guesses.retain(other => @replies.tells_any_apart(other, knot))
  }

  :stuck(tangle.keys().sorted())
}

fn Search.try_guess(edit self, guess: Size, candidates: [Size], limit: Int) -> Attempt {
  @spend(@size)
  var depth = 1
  for part in @replies.split(guess, candidates) {
    match @solve(part, limit - 1, @steps_to_rank(part)) {
      :solved(below) => depth = max(depth, 1 + below)
      :stuck(knot) => return :stuck(@learn(knot, limit - 1))
    }
  }

  @choices[candidates] = Choice { guess, depth }
  :solved(depth)
}

fn Search.learn(edit self, found: List<Size>, limit: Int) -> List<Size> {
  if @known_knot(found, limit) is some(known) { return known }
  @raise_bound(limit + 1)
  @spend(@steps_to_rank(found))
  var knot = found
  for member in found {
    if not knot.has(member) { continue }
    if knot.size > 96 or knot.any(secret => knot.size * @lengths[secret] > 2560) {
      @spend(@steps_to_rank(knot))
    }

    if @solve(knot.filter(other => other != member), limit, 0) is :stuck(smaller) { knot = smaller }
  }

  @knots.get_or_insert(limit, Trie.new()).add(knot)
  knot
}

fn Search.known_knot(edit self, candidates: [Size], limit: Int) -> List<Size>? {
  var steps = 500
  for family in @families {
    if candidates.size <= limit { break }
    steps += family.size
    inside = family.filter(member => candidates.has(member))
    if inside.size > limit {
      @spend(steps)
      @raise_bound(limit + 1)
      return inside[..limit + 1]
    }
  }

  knot = @knots.get_or_insert(limit, Trie.new()).find_inside(candidates, edit steps)
  @spend(steps)
  knot
}

fn Search.spend(edit self, steps: Int) {
  if steps > @steps_left { fail OutOfSteps {} }
  @steps_left -= steps
}
