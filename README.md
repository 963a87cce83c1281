# Personal Digest Editions

This HTTP service is for busy members who would rather have one short roundup than a constant feed.
Members write posts, each under one topic, and comment on them. Editors add the topics, and flag the
posts that are essential. Each reader chooses weighted topics, a length, and a local hour on every
day or on one day a week. That time is their *cutoff*, when the service issues them a numbered
*edition*:

1. Essential posts from their topics go first, and count toward the length.
2. The other places are shared among the topics by weight. What a quiet topic can't fill goes to the
   rest, and a topic that got less than its share is owed the difference next time. Of two topics
   that are owed the same, the one that the reader listed first gets the place, whether it's
   essential or ordinary.
3. Each topic fills its places with the posts that the most members have commented on.
4. What's left out is counted. An ordinary leftover gets one more chance, in the next edition, if
   anyone has discussed it by then. An essential one waits until it has a place, for as long as the
   reader follows its topic.

No post, comment, topic or account can be edited or erased, but an editor can hide a post or a
comment, or suspend a member. A suspension hides all of that member's posts and comments, though a
topic that they added stays. Only editors can read what's hidden, and it counts for nothing in a new
edition.

A suspended member can't post or comment, and their cutoffs are skipped. They can still read their
old editions, and change or stop their subscription.

SPEC.md is the brief, NOTES.md has the finer rules, and AGENTS.md is for programmers.

## Getting a first edition

Build the server, and start it with a name and a password for its admin, who is also an editor.

    stet build
    ADMIN_NAME=root ADMIN_PASSWORD='a long password' tmp/main

It listens on `HOST` and `PORT` (127.0.0.1:8080), and keeps its data in the folder `DATA` (data).
In another terminal, have the admin add a topic, and have Ann join and subscribe to it. Her cutoff
is at the start of the next hour in UTC, and she gets what's posted between now and then.

    url=127.0.0.1:8080
    field() { sed "s/.*\"$1\":\"\([^\"]*\)\".*/\1/"; }
    root=$(curl -s $url/login --json '{"name": "root", "password": "a long password"}' | field token)
    ann=$(curl -s $url/join --json '{"name": "ann", "password": "another long one"}' | field token)
    hour=$(( ($(date +%s) / 3600 + 1) % 24 ))

    curl $url/topics --oauth2-bearer $root --json '{"name": "gardens"}'
    curl $url/subscription --oauth2-bearer $ann -X PUT --json '{
      "topics": [{"topic": "gardens", "weight": 3}], "length": 10,
      "schedule": {"repeat": "daily", "hour": '$hour', "time_zone": "UTC"}}'
    post=$(curl -s $url/topics/gardens/posts --oauth2-bearer $root --json '{
      "title": "Frost tonight", "body": "Cover the\ntomatoes."}' | field id)
    curl $url/posts/$post/comments --oauth2-bearer $ann --json '{"text": "And the beans."}'

    until curl -sf $url/editions/1 --oauth2-bearer $ann; do sleep 10; done

The last line waits for the cutoff, which can take up to an hour. Then it prints this edition, with
your own times and id:

    {"number": 1, "cutoff": "2027-01-07T18:00:00.000Z", "issued_at": "2027-01-07T18:00:00.004Z",
     "length": 10, "size": 1, "left_out": 0,
     "sections": [{"topic": "gardens", "weight": 3, "items": [
       {"post": "0664…", "title": "Frost tonight", "writer": "root", "discussion": 1,
        "essential": false, "carried": false, "excerpt": "Cover the tomatoes.",
        "latest_comment": {"writer": "ann", "excerpt": "And the beans."}}],
       "left_out": 0, "owed": 0.000000}]}

`carried` marks a leftover from an earlier edition. `owed` is how many places the topic is now owed,
and is negative if it's had extra. It's shown to the nearest millionth, with a half rounded upward,
but places go by the exact amounts.

`excerpt` is the opening of the post's body, or `""` if it has none. `latest_comment` is the newest
comment that isn't hidden or by the post's writer, and is absent if there's none. Each excerpt is
made like this:

1. Each run of spaces, tabs, carriage returns and line feeds becomes one space, and any at either end
   is dropped.
2. If that leaves 140 characters or fewer, it's the excerpt.
3. Otherwise it's as many whole words as fit in 139 characters, and then "…".
4. If those words come to fewer than 70 characters, counting the spaces between them, it's instead
   the first 139 characters that step 1 left, and then "…".

## Routes

| Route | Who | Body |
|-|-|-|
| `POST /join`, `POST /login` | Anyone | `name`, `password`. The reply has a bearer `token` |
| `POST /logout` | Members | |
| `PUT`, `DELETE /editors/:name` | Admins | Appointing a suspended member gives 409 |
| `POST /topics` | Editors | `name` (up to 40 of a-z, 0-9 and -), optional `description` (500 characters) |
| `GET /topics` | Members | |
| `POST /topics/:topic/posts` | Members | `title` (200 characters), optional `body` (10,000). 100 a day |
| `GET /topics/:topic/posts`, `GET /posts/:id` | Members | |
| `POST /posts/:id/comments` | Members | `text` (2,000 characters). 1,000 a day |
| `GET /posts/:id/comments` | Members | |
| `PUT`, `DELETE /posts/:id/essential` | Editors | |
| `PUT`, `DELETE /posts/:id/hidden` | Editors | For `PUT`, a `reason` (200 characters) |
| `PUT`, `DELETE /posts/:id/comments/:comment/hidden` | Editors | The same |
| `PUT`, `DELETE /members/:name/suspended` | Editors | The same. An editor or an admin gives 409 |
| `GET /moderation` | Editors | |
| `PUT /subscription` | Its reader | Up to 50 `topics`, with weights of 1 to 100, a `length` of 1 to 100, and a `schedule`, whose `repeat` is `daily` or one of `mondays` to `sundays` |
| `GET`, `DELETE /subscription` | Its reader | |
| `GET /editions`, `GET /editions/:number` | Their reader | |
| `GET /healthz` | Anyone | |

A list is `{"items": […], "next": …}`. Pass `next` back as `?from=` to get the next page. A page has
50 items, unless `?limit=` asks for 1 to 200. An error is `{"error": code, "message": …}`. A write
that repeats an `idempotency-key` header isn't done twice.

Joining gives 400 `bad_name` if the name has one of a to z or A to Z together with a Greek, Cyrillic
or Armenian character (U+0370 to U+058F), or has any full-width character (U+FF01 to U+FF5E).
Accounts that already have such names work as usual.

Posts and comments have a field `hidden`. An ordinary member's lists skip those for which it's true,
and fetching a hidden post or its comments gives them 410 `hidden`. Commenting on one gives
everybody that. A suspended member who posts or comments gets 403 `suspended`, with the reason in
the message.

`GET /moderation` lists all the editors' changes, newest first. Each has `at`, `editor`, `action`
(`hide`, `unhide`, `suspend` or `reinstate`), any `reason`, and its target: `post`, `post` and
`comment`, or `member`.

`GET /healthz` gives 503 while any reader's cutoff has been waiting for more than five minutes, and
200 again once none has. A 503 means that the data can't be saved, or that the server is working
through a backlog, as after an outage. The log says which cutoffs are stuck, and other routes go on
as usual. The check also gives 503 while the server is shutting down, blocked or nearly out of
memory, and may not answer at all if the disk hangs. Its answer may be a quarter of a second old.

## What's proved, and what's only tested

`stet prove` checks the proofs, which hold for every input on which the code doesn't panic. They
trust the library's storage and sign-in. They go as far as the edition that's stored, so turning it
into a reply is only tested.

**These are proved.**
- No post appears in two of a reader's editions. An edition is never longer than its reader asked
  for, never changes, and is numbered without gaps.
- An edition is issued only when its reader's cutoff has come, and never while they're suspended.
  Only a suspended reader's cutoff is skipped, and that changes neither what their topics are owed
  nor where their next edition begins.
- The posts on offer to an edition are just the new ones and the leftovers in its reader's topics,
  apart from any that are hidden or that they've had. Each is shown or counted as left out, and no
  place stays empty while one is left out. That none is counted twice is checked on every call.
- No essential post loses its place to an ordinary one, and one that doesn't fit is kept for the next
  edition. Among a topic's posts of each kind, the most discussed are picked.
- Each topic's share follows its weight, unless it can't fill that many places. What it's owed is
  handed on exactly, and a tie goes to the topic that's listed first.
- An excerpt is just what the four steps give, and the words of posts and comments make no difference
  to which posts are picked.
- A quoted comment is on that post, and is neither hidden nor by the post's writer. If the search has
  to skip a flood of comments, this is checked on every call instead.
- A subscription that's accepted is saved as it was asked for, and only its reader or their cutoff
  changes it.
- A subscription or an edition is opened only for its reader, though the server reads each cutoff's
  time. What other readers have makes no difference to fetching your own. That doesn't cover timing,
  so `issued_at` hints at how many readers share a cutoff.

**These are checked at every change,** which saves nothing if one fails.
- No post is twice in one edition.
- Only editors add topics, flag posts, hide and suspend, and each hiding, suspension or undoing is
  listed for good.
- Posts and comments never change, stay within their quotas, and don't come from a suspended member.

**These are only tested,** by `stet test --scripts`.
- Each post's discussion counts the right members. The proofs trust a stored list of them.
- The quoted comment is the newest, and is there whenever there's one to show.
- Cutoffs fall at the right local time, and are run on time, through clock changes, outages, crashes
  and races. They take little memory, and the health check tells when they're late.
- Over long histories, editions agree with a plain model of the rules. Shortchanged topics catch up,
  and hiding that's undone before a cutoff leaves the editions as they would have been.
- No reply gives an ordinary member the words of what's hidden, apart from editions already issued.
  The check on who may read those is proved, but not that each route uses it.
- No other reply, such as the list of editions, gives away another reader's subscription or editions.
- The right names and subscriptions are accepted, no editor is suspended, no suspended member is
  appointed, and editors can read the moderation list while it's changing.
- Data that older versions saved still opens, and the largest inputs work.

slow/cutoff.py tests a real cutoff under load, and has to be run by hand.

## Limits for an operator

- **Editions are issued one at a time,** and other writes wait for each. One takes about 1.5 µs for
  each post on offer, and 15 to 50 µs for each item's excerpts. With 50,000 posts on offer to each of
  500 readers, the last edition came 34 s after the cutoff. While anyone is suspended, each commenter
  on those posts adds about 0.6 µs. An essential post that stays hidden makes its readers' cutoffs
  look again at the topic's essential posts since.
- **Anyone may join, and nothing is erased.** One address can make 600 accounts an hour, and each
  may write 100 posts and 1,000 comments a day. Each post keeps about 100 bytes of memory for good,
  and each of its commenters about 20. A flood makes cutoffs late, and in the end fills the disk or
  the memory. Once three quarters of `STET_MEMORY` is in use, writes get 507 until you raise it,
  though editors can still hide and suspend. So watch both, and limit `POST /join` at a proxy if you
  need to.
- **Suspending frees nothing,** and doesn't stop someone from joining again. A topic's list has to
  step over what's hidden, which took 1.4 s for 300,000 posts in a row.
- **A suspended flood of comments slows its post's list, and can delay a cutoff.** With 890,000
  under one post, a page of its comments took about 1 s. With 40,000 under a post that had 2,000
  other commenters, 500 editions of it took 22 s.
- **Hiding doesn't take an excerpt back from an issued edition.** Its reader keeps those words, even
  if the post or the comment is hidden later, or its writer is suspended.
- **Other look-alike names, such as "r00t", can still join.** An edition shows only a writer's name,
  so readers may take one for somebody else's. An editor can suspend it.
- **Appointing a member whose name looks like an email address gives 404,** since nothing confirms
  that the address is theirs.
- **The time zones' rules are built in,** so a change in the law needs a new build.
- **Saved cutoffs stay if the machine's clock is set back.** If it was 20 days fast, nobody gets an
  edition for 20 days, unless they save their subscription again. Someone who saves theirs after
  it's gone back past their last cutoff gets a second edition for that cutoff, with no post
  repeated. So have the clock right before you start the server.
- **The first start on data from before moderation is slow,** at about 20 s for each million posts
  and comments, since it notes who wrote each. It goes on if it's interrupted. An older build can't
  open the data afterward, so take a backup first.
- **A build from before excerpts can't open the data** once an edition has one, so take a backup
  before you upgrade.
