# Notes

## Open questions
SPEC.md is silent on these. Each says what the service does until the owner decides otherwise.

- **What makes a post "most discussed"?** The number of members, other than its writer, who have
  commented on it. Counting comments would let one person push a post into every digest.
- **What does "essential" promise?** The post goes ahead of all ordinary ones, for the readers who
  follow its topic. It counts toward the length, and if it doesn't fit, it waits until it does.
- **Which leftovers are "good", and how long are they carried?** An ordinary post that was left out
  gets one more chance, in the next edition, if anyone has discussed it by then.
- **Can a post have several topics?** No, it has one.
- **Who is a writer?** Every member, and anyone may join. An admin appoints the editors.
- **Can anything be edited or taken down?** No: not a post, a comment, a topic or an account. Issued
  editions quote posts and may never change, so the owner has to say which of the two gives way.

## Rules that must always hold
1. I never get the same post in two editions, whatever I do to my schedule or my topics.
2. My edition is never longer than I asked for.
3. An edition that I've been issued never changes, and mine are numbered 1, 2, 3 with no gaps.
4. No place in my edition stays empty while a post is left out, and it says how many were.
5. My topics share the places by my weights, and one that was shortchanged catches up.
6. I never lose an essential post to an ordinary one, or a topic's more discussed post to a less
   discussed one of the same kind.
7. Nobody else can see or change my subscription or my editions.

## Other rules
- A member whose name looks like an email address can't be made an editor, since nothing confirms
  that the address is theirs.
- A day's quota runs from midnight to midnight in UTC.
- If the clocks skip a reader's hour, that day's cutoff is as they jump. If they repeat it, it's the
  first time.
- Essential posts take their places first, and don't use up their topic's share.
- A topic isn't owed places that it had no posts for. What it was owed before, it keeps.
- Of two topics that are owed the same, the one that the reader listed first gets the place. Of two
  equally discussed posts, the one that was posted or flagged first does.
- A subscription begins with the posts that come after it, and so does one that was stopped and
  begun again.
- A topic that a reader adds begins from their last edition. One that's absent at a cutoff loses its
  leftovers and what it was owed.
- Every cutoff has an edition, even an empty one. After an outage, one edition covers all the cutoffs
  that were missed.
- An edition goes by the posts, comments and flags as they are when it's issued, which may be a
  little after its cutoff.
- A post that's flagged late still goes to each follower of its topic who hasn't had it.
