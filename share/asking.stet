// Whether a household has something to answer in the open round. By this one rule its card opens
// the form, a reminder is queued for it, and its letter asks for a reply. They differ in two ways,
// and both are meant:
// - A reminder and a letter stop at the deadline. The card keeps its form for the moment until the
//   round has closed itself, and the server refuses a late answer.
// - A letter also spares a household that has no pledge in this round, if its last in an earlier
//   one said that it can't stretch. The others needn't look back, since a household that returns
//   before the deadline is given that pledge again.

// A household that can't stretch has a pledge and no suggestion, so it's left in peace. The
// suggestion is only worked out if it matters, since a reminder goes through every household.
pub fn has_something_to_answer(
  has_pledge: Bool,
  has_answered: Bool,
  has_suggestion: fn() -> Bool,
) -> Bool {
  not has_pledge or (not has_answered and has_suggestion())
}
