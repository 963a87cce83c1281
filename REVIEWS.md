# Reviews

## 2027-01-07, of 6c4140c

**No bug found.**

### What was tried
All of it was on the built server, with its clock moved to reach the cutoffs.

- 36 random histories of posts, comments, flags, hiding, suspensions, changes of schedule, outages
  and kills. All 2,463 editions agreed with a separate model of README.md and NOTES.md, in their
  items, order, `left_out`, `owed`, excerpts and latest comments, and none changed afterward. The
  texts were near the 140-character limit, with emoji, accents, NULs and unusual spacing.
- A noon cutoff in every zone for each week of two years. The histories also had night cutoffs, in
  zones such as Havana and Nuuk, across clock changes. All agreed with Python, on the same zone data.
- Strangers and an admin at another's editions, a hidden post's cursor on another list, suspending
  members with odd names, malformed bodies, and paging through the longest posts.
- 16 repeats of one `idempotency-key` at once, and again after a kill. 130 posts racing for the quota.
- Three kills around a cutoff of 500 readers, each of whom got one whole edition. A second server on
  the same data refused to start.
- 3.2 million posts on offer to one reader, whose edition took 1 to 2 s. With memory just full
  enough for posts to get 507, cutoffs and suspensions still worked. With `STET_MEMORY` lowered
  further, suspending got 507 too, and editions waited until it was raised. None was lost.

### For the owner to decide
README.md or NOTES.md names each of the first six. They were tried, and could hurt a user.

1. **Hiding doesn't take an excerpt back.** Ann's edition quoted a post's body and a comment, and an
   editor then hid both. `GET /editions/1` still gave her their words. So anyone who comments just
   before a cutoff can put 140 characters of abuse, or somebody's address, in that edition for good.
   Should hiding blank an excerpt, as an exception to "an edition never changes"?
2. **A mistaken suspension can cost readers a post.** Bob's discussed post was new when he was
   suspended, and he was reinstated two cutoffs later. No edition showed or counted it. An editor
   would have to flag it.
3. **Leaving a topic out for one cutoff loses its waiting essential posts.** Ann had one waiting in
   news, followed only art for a day, and then went back to news. Her next edition neither
   showed nor counted it.
4. **A clock that was fast stops editions.** After it had been 20 days ahead and was put right, Ann's
   next cutoff was three weeks away.
5. **Spam under a much discussed post delays everyone.** One post had 2,000 commenters, and then
   40,000 comments by members who were since suspended. 500 editions of just that post took 22 s.
6. **A suspended flood slows its topic's list for good.** With 1.4 million hidden posts in a row, a
   member's `GET /topics/news/posts` took 4.9 s.
7. **Text without spaces can get a very short excerpt.** The body "注意", a space and 200 more Chinese
   characters gives "注意…". That's just what the ticket asks for, but it will be common in Chinese
   and Japanese.
8. **The time zones' rules are built into the program** (2026f), and README.md doesn't say so. If a
   country changes its clocks, its readers' cutoffs are off until there's a build with newer rules.
