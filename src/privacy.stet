// Proofs that a reply doesn't depend on another reader's rows. Each makes the reply, adds, replaces
// or removes one such row, and makes it again. Nothing calls them.
import server/private_rows { Private }
import ./access { Viewer }
import ./digest { Digest }
import ./edition { Edition }
import ./editions
import ./state { State }
import ./subscriptions

// One of a reader's rows, or none if they don't have it.
pub type Secret =
  | digest(Digest?)
  | edition(number: Int, row: Edition?)
  | delivery(post_id: Text, row: Int?)

fn set_secret(edit state: State, owner: Str, secret: Secret) {
  match secret {
    :digest(some(row)) => state.digests.put(owner, Private(owner, row))
    :digest(none) => state.digests.remove(owner)
    :edition(number, some(row)) => state.editions.put((owner, number), Private(owner, row))
    :edition(number, none) => state.editions.remove((owner, number))
    :delivery(post_id, some(row)) => state.deliveries.put((owner, post_id), row)
    :delivery(post_id, none) => state.deliveries.remove((owner, post_id))
  }
}

// A refusal can tell as much as a reply.
type Answer<T, E> = sent(T) | refusal(E)

fn answer<T, E>(reply: fn() -> T fails E) -> Answer<T, E> {
  sent = reply() catch e { return :refusal(e) }
  :sent(sent)
}

pub fn subscription_reply_hides(
  edit state: State,
  viewer: Viewer,
  owner: Str,
  secret: Secret,
) -> ProofOnly<Bool> fails nothing {
  claim result

  if viewer.id() == owner { return proof_only(true) }
  before = answer(() => subscriptions.subscription_for(viewer, state))
  set_secret(edit state, owner, secret)
  after = answer(() => subscriptions.subscription_for(viewer, state))
  proof_only(identical(before, after))
}

pub fn edition_reply_hides(
  edit state: State,
  viewer: Viewer,
  number: Int,
  owner: Str,
  secret: Secret,
) -> ProofOnly<Bool> fails nothing {
  claim result

  if viewer.id() == owner { return proof_only(true) }
  before = answer(() => editions.edition_for(viewer, state, number))
  set_secret(edit state, owner, secret)
  after = answer(() => editions.edition_for(viewer, state, number))
  proof_only(identical(before, after))
}
