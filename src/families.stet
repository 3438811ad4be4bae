// A *family* is a set of words that differ only in one feature of one sound, as "heed", "hid" and
// "head" do if their vowels differ only in place. No guess singles out more than one of them, so
// they need a guess each. A search would only find that out by trying them in every order.
import ./answers { Answer, Member, all_sound_different, confuses, sounds_of }
import ./game { Sound }
import ./lexicon { is_set, is_within }
import ./strategies { are_alike_but, is_knot, one_by_one_is_knot, singles_out_one }

part proofs/families

// The search is quick to settle smaller ones. The sounds of English allow at most six words.
pub const min_size = 9

type Trait = voicing | place | manner

// This is all that the search relies on, and it holds of any part of a family too.
pub spec fn is_family(answers: [Answer], members: [Member]) -> Bool {
  is_set(members, answers.size)
    and every guess in 0..answers.size { singles_out_one(answers, guess, members) }
}

// Returns the secrets' families of at least `min_size`, in ascending order.
pub fn find(answers: [Answer], secrets: [Member]) -> List<List<Member>> {
  proved require all_sound_different(answers) and is_set(secrets, answers.size)
  claim every family in result { is_family(answers, family) }

  // Each of the pending sets has the same sounds before its position.
  var families = List<List<Member>>(), pending: List<(List<Member>, Size)> = [(secrets, 0)]
  while pending.pop() is some((members, at)) {
    invariant every (waiting, _) in pending { is_set(waiting, answers.size) }

    longer = members.filter(member => at < answers[member].sounds.size)
    by_sound = longer.group_by(member => answers[member].sounds[at])
    if by_sound.size >= min_size {
      for feature in Trait.all { families.append(differing_in(answers, longer, at, feature)) }
    }

    for sound, alike in by_sound {
      invariant every (waiting, _) in pending { is_set(waiting, answers.size) }

      prove alike == longer.filter(member => answers[member].sounds[at] == sound)
      if alike.size >= min_size { pending.push((alike, at + 1)) }
    }
  }

  families.sorted()
}

fn differing_in(
  answers: [Answer],
  members: [Member],
  at: Size,
  feature: Trait,
) -> List<List<Member>> {
  proved require all_sound_different(answers) and is_set(members, answers.size)
  proved require every member in members { at < answers[member].sounds.size }
  claim every family in result { is_family(answers, family) }

  var families = List<List<Member>>()
  for _, family in members.group_by(member => blanked(answers[member].sounds, at, feature)) {
    if family.size >= min_size {
      proof are_a_family(answers, family, at, feature)
      families.push(family)
    }
  }

  families
}

fn blanked(sounds: [Sound], at: Size, feature: Trait) -> List<Sound> {
  var rest = copy sounds
  match feature {
    :voicing => rest[at].voicing = 0
    :place => rest[at].place = 0
    :manner => rest[at].manner = 0
  }

  rest
}

// Returns just enough of one family's candidates to be a knot for the limit. It adds a step for
// each member of the families that it looks at.
pub fn knot_inside(
  answers: ProofOnly<List<Answer>>,
  families: [List<Member>],
  candidates: [Member],
  limit: Size,
  edit steps: Int,
) -> List<Member>? {
  proved require every family in families { is_family(answers, family) }
  claim if result is some(knot) {
    is_set(knot, answers.size) and is_knot(answers, knot, limit) and is_within(knot, candidates)
  }

  if candidates.size <= limit { return none }
  for family in families {
    steps += family.size
    inside = family.filter(
      member => candidates.get(candidates.partition_point(other => other < member)) == member
    )
    if inside.size > limit {
      proof one_by_one_is_knot(answers, inside[..limit + 1], limit)
      return inside[..limit + 1]
    }
  }

  none
}
