# Reviews

## 2027-01-07, of 6c4140c

**No bug found.**

### What was tried
All of it was on the built server, with its clock moved to reach the cutoffs.

- 36 random histories of posts, comments, flags, hiding, suspensions, changes of schedule, outages
  and kills. All 2,463 editions agreed with a separate model of README.md and NOTES.md, in their
  items, order, `left_out`, `owed`, excerpts and latest comments, and none changed afterward. The
  texts were near the 140-character limit, with emoji, accents, NULs and unusual spacing.
- A noon cutoff in every zone for each week of two years. The histories also had night cutoffs, in
  zones such as Havana and Nuuk, across clock changes. All agreed with Python, on the same zone data.
- Strangers and an admin at another's editions, a hidden post's cursor on another list, suspending
  members with odd names, malformed bodies, and paging through the longest posts.
- 16 repeats of one `idempotency-key` at once, and again after a kill. 130 posts racing for the quota.
- Three kills around a cutoff of 500 readers, each of whom got one whole edition. A second server on
  the same data refused to start.
- 3.2 million posts on offer to one reader, whose edition took 1 to 2 s. With memory just full
  enough for posts to get 507, cutoffs and suspensions still worked. With `STET_MEMORY` lowered
  further, suspending got 507 too, and editions waited until it was raised. None was lost.

### For the owner to decide
README.md or NOTES.md names each of the first six. They were tried, and could hurt a user.

1. **Hiding doesn't take an excerpt back.** Ann's edition quoted a post's body and a comment, and an
   editor then hid both. `GET /editions/1` still gave her their words. So anyone who comments just
   before a cutoff can put 140 characters of abuse, or somebody's address, in that edition for good.
   Should hiding blank an excerpt, as an exception to "an edition never changes"?
2. **A mistaken suspension can cost readers a post.** Bob's discussed post was new when he was
   suspended, and he was reinstated two cutoffs later. No edition showed or counted it. An editor
   would have to flag it.
3. **Leaving a topic out for one cutoff loses its waiting essential posts.** Ann had one waiting in
   news, followed only art for a day, and then went back to news. Her next edition neither
   showed nor counted it.
4. **A clock that was fast stops editions.** After it had been 20 days ahead and was put right, Ann's
   next cutoff was three weeks away.
5. **Spam under a much discussed post delays everyone.** One post had 2,000 commenters, and then
   40,000 comments by members who were since suspended. 500 editions of just that post took 22 s.
6. **A suspended flood slows its topic's list for good.** With 1.4 million hidden posts in a row, a
   member's `GET /topics/news/posts` took 4.9 s.
7. **Text without spaces can get a very short excerpt.** The body "注意", a space and 200 more Chinese
   characters gives "注意…". That's just what the ticket asks for, but it will be common in Chinese
   and Japanese.
8. **The time zones' rules are built into the program** (2026f), and README.md doesn't say so. If a
   country changes its clocks, its readers' cutoffs are off until there's a build with newer rules.

## 2027-01-07, of 658d32d (a second review of the same code)

**One small bug found.** It's rare, and loses nothing.

### Bug: `GET /moderation` can panic while a new member is being suspended
- **Input.** Three clients each make an account by `POST /join`, and as soon as that's answered,
  send root's `PUT /members/NAME/suspended`, over and over. Three others keep asking for
  `GET /moderation?limit=1` as root, 50 requests at a time on a connection. Four busy loops keep the
  machine's four cores full.
- **Right answer.** 200, with the list from either before or after the suspension. An editor may
  always read it, and every request here is valid.
- **What it did.** 500 `internal`, and the log had `Panic at src/moderation.stet:120 "no account is
  removed"`. The server went on, and later requests worked.
- **How often.** Three times in two runs of two minutes, which had 17,000 suspensions and 6.5 million
  reads in all. It didn't happen in two gentler runs of 590 suspensions. So it would take something
  like a bot that suspends spammers as they join, on a busy machine.

### What else was tried
The last review moved the clock, and modeled the editions. This one looked at upgrades, storage and
load, on the built server with the real clock.

- Data from a build of the first version, taken through the two later ones and three real cutoffs.
  At each upgrade to today's build, 100 readers' old editions stayed the same to the byte, and their
  next ones matched the older build's, apart from excerpts. Older builds then refused the data.
- Upgrading 330,000 posts and comments from before moderation, with kills partway. It took 3 s, and
  suspending their writers afterward hid them all.
- 30,000 readers at one cutoff, whose editions took 40 s, while 4,000 of them changed or stopped
  their subscriptions. Everyone whose request came after the cutoff got their edition first.
- The same 30,000 with seven stops and kills, and with the disk refusing writes for a while. Each
  got one whole edition.
- The journal and the small files beside it cut short, changed or removed. The server either had
  every post or refused to start. Also a linked data folder, and one replaced while in use.
- Odd numbers, ids, zones and reasons, one `idempotency-key` from two members, a dismissed editor's
  repeat, the comment quota, and README.md's example.

### More for the owner to decide
Each was seen, the second and third in a simulated scene.

9. **A suspended member still gets editions, and no quota covers them.** 590 suspended accounts, each
   with an edition of 100 long items, added 106 MB at one cutoff. One then changed its schedule, and
   had another cutoff 15 minutes later. So editors can't stop a spammer's accounts from filling the
   disk. Should a suspension pause the subscription?
10. **Taking a flag off can drop a post unseen.** A discussed essential post had waited through two
    of Ann's editions when its flag was taken off. Her next edition was empty, and didn't count it.
11. **Stopping and starting again loses what was coming.** Ann stopped her subscription and at once
    saved it again. An essential post from just before was neither shown nor counted. NOTES.md says
    so, but there's no other way to pause.
12. **A suspension doesn't hide a topic.** An editor added one with an abusive description, and was
    dismissed and suspended. Every member's `GET /topics` still had it, and nothing can remove it.
    README.md says that a suspension "hides all that they've written".
13. **`GET /healthz` says ok while no edition can be issued.** With the disk refusing writes, or the
    data folder moved, cutoffs stalled and posts got 507 or 503, but it still gave 200.
14. **A member can pass for another.** "rооt", with Cyrillic o's, could join and post. A `writer` is
    only a name, so readers can't tell it from the admin's, in an edition or anywhere else.
15. **A suspended flood of comments slows its post for good,** as point 6 says of a topic. With
    890,000 under one post, a page of its comments took about 1 s, and up to 28 s when 60 members
    asked at once. Other routes stayed quick.
