# Notes

## Open questions
- Should a late cutoff be skipped if its reader was suspended at its time, but has been reinstated
  before it's run? Today it's issued, since it doesn't find them suspended. Skipping it would mean
  storing when each suspension ended.

## Rules that must always hold
1. I never get the same post in two editions, whatever I do to my schedule or my topics.
2. My edition is never longer than I asked for.
3. An edition that I've been issued never changes, and mine are numbered 1, 2, 3 with no gaps.
4. No place in my edition stays empty while a post is left out, and it says how many were.
5. My topics share the places by my weights, and one that was shortchanged catches up.
6. I never lose an essential post to an ordinary one, or a topic's more discussed post to a less
   discussed one of the same kind.
7. Nobody else can see or change my subscription or my editions.
8. Of two topics that are owed the same, the one I listed first gets the place.
9. A topic that has had exactly its share is shown as owed nothing, however long I've subscribed.
10. No edition shows or counts a post, or quotes a comment, that was hidden when it was issued, and a
    hidden comment never helps a post to a place.
11. Apart from editions already issued, only editors can read what's hidden, and only they can hide,
    suspend or undo either.
12. Hiding or suspending, undone before my next cutoff with nothing else done meanwhile, leaves my
    editions as they would have been.
13. An excerpt is never longer than 140 characters. Apart from its spacing and a closing "…", it's
    just the opening of what its writer wrote.
14. Excerpts make no difference to which posts I get, or to their order.
15. An editor can always read the moderation list, whatever others are doing meanwhile.
16. An excerpt that's cut short has 70 to 139 characters before its "…".
17. I'm issued no edition while I'm suspended, and my next one afterward begins where my last one
    ended.

## Other rules
- A post's discussion is the number of members, other than its writer, who have a comment on it that
  isn't itself hidden or by a suspended member.
- An essential post goes ahead of all ordinary ones, for the readers who follow its topic. It counts
  toward the length, and if it doesn't fit, it waits until it does.
- An ordinary post that was left out gets one more chance, in the next edition, if anyone has
  discussed it by then.
- A post has one topic.
- Every member is a writer, and anyone may join. An admin appoints the editors.
- No post, comment, topic or account can be edited or erased. An editor can hide a post or a
  comment, or suspend a member who isn't an editor or an admin, and can undo either.
- All that a suspended member has written counts as hidden, and they can't post or comment.
  Reinstating them brings back all but what's been hidden singly.
- A hidden post earns its topic no share. Once it's unhidden, it has the chances that it would have
  had if it had been left out of each edition meanwhile.
- Each hiding, suspension and undoing is listed for editors, for good. Asking for what's already so
  changes nothing, not even the reason.
- Hidden posts and comments still count toward their writer's quota, and their writer can't read
  them unless they're an editor.
- A comment's `hidden` is true if it's hidden singly or its writer is suspended, whatever its post's
  is.
- A suspended member who comments on a hidden post is told that they're suspended.
- A write that's repeated under its `idempotency-key` gets its first reply, even if it's since been
  hidden. That reply has no words but those that the repeat itself sends.
- A member whose name looks like an email address can't be made an editor, since nothing confirms
  that the address is theirs.
- A look-alike name gets `bad_name` even if it's taken, or the password is too weak. The rule is
  only for joining, so it doesn't cover the operator's `ADMIN_NAME`.
- A day's quota runs from midnight to midnight in UTC.
- If the clocks skip a reader's hour, that day's cutoff is as they jump. If they repeat it, it's the
  first time.
- Essential posts take their places first, and don't use up their topic's share.
- A topic isn't owed places that it had no posts for. What it was owed before, it keeps.
- Of two equally discussed posts, the one that was posted or flagged first gets the place. One whose
  flag is taken off goes by when it was posted again.
- An essential post is shown as `carried` if the reader has had an edition since it was flagged.
- A topic keeps what it's owed if the reader moves it in their list, or changes its weight.
- A subscription begins with the posts that come after it, and so does one that was stopped and
  begun again, even during a suspension.
- A topic that a reader adds begins from their last edition. One that's absent at a cutoff loses its
  leftovers and what it was owed.
- Every cutoff has an edition, even an empty one, unless its reader is suspended. After an outage,
  one edition covers all the cutoffs that were missed.
- A cutoff goes by whether its reader is suspended when it's run, which may be a little after its
  time. So one that's still waiting is skipped if they're suspended, and issued if they're
  reinstated.
- A skipped cutoff counts for nothing in the rules here. It costs no leftover its second chance, and
  a topic that's absent only then loses nothing.
- An edition goes by the posts, comments, flags and what's hidden as they are when it's issued,
  which may be a little after its cutoff.
- An item's `latest_comment` passes over comments that are hidden singly or by a suspended member,
  even in an editor's edition. The newest is the last that was saved, whatever the clock said.
- An item's excerpts stay as they were issued, even if the post or the comment is hidden later.
- An edition that was issued before there were excerpts has neither field, as rule 3 requires. For
  the same reason, one from before rule 16 may have a shorter excerpt than that allows.
- In an excerpt, a character is a Unicode code point. A form feed or a no-break space is part of a
  word, and a cut within a word may fall between a letter and its accent.
- A post that's flagged late still goes to each follower of its topic who hasn't had it.
- Debts that were saved in whole millionths stand as recorded, and rules 8 and 9 count from there.
- Rule 7 doesn't cover how long a cutoff takes, though `issued_at` hints at how many share it.
- For the health check, a suspended reader's cutoff is waiting until its skipping has been saved.
  Time that the server was down counts as waiting.
- Saved cutoffs stay as they are if the machine's clock is set back.
