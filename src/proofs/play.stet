// Why `guesses_made` is what really happens when a student follows the tree. Only tests call this,
// but it isn't kept with them, since the claims in a .tests file aren't proved.
part of tree

// Follows the tree as a student would, and returns the guesses that were made.
pub fn Tree.play(self, answers: [Answer], secret: Member) -> List<Member> {
  proved require is_exact(self, answers) and @candidates.has(secret)
  claim result == guesses_made(self, answers, secret)
  claim result.last() == secret and result.size <= @depth

  if @guess == secret { return [@guess] }
  told = reply(answers, @guess, secret)
  prove @branches.any(branch => branch.reply == told)  // So a student is never left stuck.
  at = @branches.find_where(branch => branch.reply == told) else panic("the tree is exact")
  [@guess] + @branches[at].tree.play(answers, secret)
}
