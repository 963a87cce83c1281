# Notes

## Rules that must always hold
1. I never get the same post in two editions, whatever I do to my schedule or my topics.
2. My edition is never longer than I asked for.
3. An edition that I've been issued never changes, even if a later version would have made it
   differently. Mine are numbered 1, 2, 3 with no gaps.
4. No place in my edition stays empty while a post is left out, and it says how many were.
5. My topics share the places by my weights, and one that was shortchanged catches up.
6. I never lose an essential post to an ordinary one, or a topic's more discussed post to a less
   discussed one of the same kind.
7. Nobody else can see or change my subscription or my editions.
8. Of two topics that are owed the same, the one I listed first gets the place.
9. A topic that has had exactly its share is shown as owed nothing, however long I've subscribed.
   For this rule and the last, a debt that the first version rounded counts as it was saved.
10. No edition shows or counts a post, or quotes a comment, that was hidden when it was issued, and a
    hidden comment never helps a post to a place.
11. Apart from editions already issued, only editors can read what's hidden, and only they can hide,
    suspend or undo either.
12. Hiding or suspending, undone before my next cutoff with nothing else done meanwhile, leaves my
    editions as they would have been.
13. No excerpt is issued with over 140 characters, and one that's cut short has 70 to 139 before its
    "…". Apart from that and its spacing, it's just the opening of what its writer wrote.
14. Excerpts make no difference to which posts I get, or to their order.
15. An editor can always read the moderation list, whatever others are doing meanwhile.
16. I'm issued no edition while I'm suspended, and a cutoff that's skipped counts for nothing. My next
    edition begins where my last one ended, with the same leftovers and the same debts.

## Other rules

### Cutoffs
- Each cutoff that isn't skipped has an edition, even an empty one. After an outage, one edition
  covers all the cutoffs that were missed.
- A cutoff may be run a little after its time, and goes by how things are then: the posts, comments
  and flags, what's hidden, and whether its reader is suspended.
- If the clocks skip a reader's hour, that day's cutoff is as they jump. If they repeat it, it's the
  first time.
- For the health check, a cutoff is waiting until its edition or its skipping has been saved, even
  while the server is down.

### Which posts an edition has
- A subscription begins with the posts that come after it, and so does one that was stopped and
  begun again, even during a suspension.
- A topic that a reader adds begins from their last edition. One that's absent from an edition loses
  its leftovers and what it was owed.
- A topic keeps what it's owed if the reader moves it or changes its weight, or if it has no posts.
  It isn't owed places that it had no posts for.
- Essential posts don't use up their topic's share.
- A post that's flagged late still goes to each follower of its topic who hasn't had it. It's shown
  as `carried` if they've had an edition since it was flagged.
- A post's discussion is the number of members, other than its writer, who have a comment on it that
  isn't itself hidden or by a suspended member.
- Of two equally discussed posts, the one that was posted or flagged first gets the place. One whose
  flag is taken off goes by when it was posted again.
- A post that's unhidden has the chances that it would have had if it had been left out of each
  edition meanwhile.

### Excerpts
- A character is a Unicode code point. A form feed or a no-break space is part of a word, and a cut
  within a word may fall between a letter and its accent.
- The newest comment is the last that was saved, whatever the clock said.

### Writing and moderation
- A day's quota runs from midnight to midnight in UTC, and what's been hidden still counts toward it.
- Reinstating a member brings back all their posts and comments but those that were hidden singly.
- Asking to hide, suspend or undo what's already so changes nothing, not even the reason.
- A comment's `hidden` is true if it's hidden singly or its writer is suspended, whatever its post's
  is.
- A suspended member who comments on a hidden post is told that they're suspended.
- A write that's repeated under its `idempotency-key` gets its first reply, even if it's since been
  hidden. That reply has no words but those that the repeat itself sends.
- A look-alike name gets `bad_name` even if it's taken, or the password is too weak. The rule is
  only for joining, so it doesn't cover the operator's `ADMIN_NAME`.
