// Who made a change. The server makes two kinds by itself: it adds a lead from its settings, and it
// reopens a question (repairs.stet).
//
// It's saved as an empty id in an `Event`, and as none in a `Notice`. So ask either for its
// `author`, and don't test its `by`.

// A person goes by their account's id.
pub type Author = server | person(Str)

// A change that nobody is signed in for has an empty id.
pub fn with_id(id: Str) -> Author {
  if id.is_empty() { :server } else { :person(id) }
}
