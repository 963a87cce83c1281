# Notes

## Open questions
- **Should debts that were saved in whole millionths be corrected?** They're taken as exact, since a
  reader's topics go on from what's recorded, and rules 8 and 9 count from there. So a rounding
  error that was saved stays, without growing: it can still decide a tie, or show as 0.000001, until
  the topic is dropped or the subscription is begun again.
- **Does rule 7 cover how long a cutoff takes?** It's taken not to. Editions are issued one at a
  time, so a reader's `issued_at` is later if others were due first. That hints at how many share
  the cutoff, though it names nobody. Dropping the field wouldn't hide it, since polling shows the
  same.
- **Should joining be limited, or old posts let go?** Anyone may join, at 600 accounts an hour from
  one address, and each may post 100 times a day and comment to lift the others' posts. Nothing can
  be taken down. So one person can take over a topic, make cutoffs late (by 0.4 s a reader, with
  350,000 posts on offer), and in the end fill the memory, after which writes get 507. Invitations
  or a cap on members would bound that, and would also turn real people away.
- **What should happen when the machine's clock is set back?** Saved cutoffs stay as they are. So if
  it was 20 days fast, nobody gets an edition for 20 days, unless they save their subscription
  again. And someone who saves theirs after it's gone back past their last cutoff gets a second
  edition for that cutoff, with no post repeated. Working cutoffs out afresh would cure the first,
  but would do the second to everyone.

## Rules that must always hold
1. I never get the same post in two editions, whatever I do to my schedule or my topics.
2. My edition is never longer than I asked for.
3. An edition that I've been issued never changes, and mine are numbered 1, 2, 3 with no gaps.
4. No place in my edition stays empty while a post is left out, and it says how many were.
5. My topics share the places by my weights, and one that was shortchanged catches up.
6. I never lose an essential post to an ordinary one, or a topic's more discussed post to a less
   discussed one of the same kind.
7. Nobody else can see or change my subscription or my editions.
8. Of two topics that are owed the same, the one I listed first gets the place.
9. A topic that has had exactly its share is shown as owed nothing, however long I've subscribed.

## Other rules
- A post's discussion is the number of members, other than its writer, who have commented on it.
- An essential post goes ahead of all ordinary ones, for the readers who follow its topic. It counts
  toward the length, and if it doesn't fit, it waits until it does.
- An ordinary post that was left out gets one more chance, in the next edition, if anyone has
  discussed it by then.
- A post has one topic.
- Every member is a writer, and anyone may join. An admin appoints the editors.
- No post, comment, topic or account can be edited or taken down.
- A member whose name looks like an email address can't be made an editor, since nothing confirms
  that the address is theirs.
- A day's quota runs from midnight to midnight in UTC.
- If the clocks skip a reader's hour, that day's cutoff is as they jump. If they repeat it, it's the
  first time.
- Essential posts take their places first, and don't use up their topic's share.
- A topic isn't owed places that it had no posts for. What it was owed before, it keeps.
- Of two equally discussed posts, the one that was posted or flagged first gets the place. One whose
  flag is taken off goes by when it was posted again.
- An essential post is shown as `carried` if the reader has had an edition since it was flagged.
- A topic keeps what it's owed if the reader moves it in their list, or changes its weight.
- A subscription begins with the posts that come after it, and so does one that was stopped and
  begun again.
- A topic that a reader adds begins from their last edition. One that's absent at a cutoff loses its
  leftovers and what it was owed.
- Every cutoff has an edition, even an empty one. After an outage, one edition covers all the cutoffs
  that were missed.
- An edition goes by the posts, comments and flags as they are when it's issued, which may be a
  little after its cutoff.
- A post that's flagged late still goes to each follower of its topic who hasn't had it.
