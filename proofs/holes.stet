// Why each candidate's turn keeps the list of open positions right.

part of holes

proof fn one_more_candidate(
  contacts: [RatedContact],
  candidates: [RatedContact],
  at: Size,
  before: [Size],
  open: [Size],
) {
  require at < candidates.size, are_open(contacts, candidates[..at], before)
  require open
    == if meaning.is_passed_over(contacts, candidates, at) { before } else { before + [at] }
  claim are_open(contacts, candidates[..at + 1], open)

  (fewer, more) = (candidates[..at], candidates[..at + 1])
  prove more[..at] == fewer
  prove meaning.is_passed_over(contacts, more, at)
    == meaning.is_passed_over(contacts, candidates, at)
  prove before.map(position => more[position]) == before.map(position => fewer[position])
}
