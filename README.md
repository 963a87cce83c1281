# Personal Digest Editions

An HTTP service that gives each reader one short daily or weekly roundup. Members post under topics
and comment, editors flag what's essential, and each reader chooses weighted topics, a length and a
local hour. At each cutoff the service issues that reader a numbered edition:

1. Essential posts from their topics go first.
2. The other places are shared by weight. What a quiet topic can't fill goes to the rest, and a topic
   that got less than its share is owed the difference next time. Of two topics that are owed the
   same, the one that the reader listed first gets the place, whether it's essential or ordinary.
3. Each topic fills its places with the posts that the most members have commented on.
4. What's left out is counted. A discussed leftover gets another chance in the next edition, and an
   essential one waits until it has a place, for as long as the reader follows its topic.

Each item has an excerpt of its post, and of its latest comment.

Editors can hide a post or a comment, or suspend a member, which hides all that they've written.
What's hidden when an edition is issued counts for nothing in it, and only editors can read it.

A cutoff that finds its reader suspended issues nothing, and uses up no number. They can still read
their old editions, and change or stop their subscription. Once they're reinstated, their next
cutoff brings the edition that it would have if the skipped ones had never been on their schedule.

SPEC.md is the brief, and NOTES.md has what was decided where it's silent.

## Running it

    stet build
    ADMIN_NAME=root ADMIN_PASSWORD='a long password' tmp/main

It listens on `HOST` and `PORT` (127.0.0.1:8080), and keeps its data in the folder `DATA` (data).
In another terminal:

    url=127.0.0.1:8080
    token() { sed 's/.*"token":"\([^"]*\)".*/\1/'; }
    root=$(curl -s $url/login --json '{"name": "root", "password": "a long password"}' | token)
    ann=$(curl -s $url/join --json '{"name": "ann", "password": "another long one"}' | token)

    curl $url/topics --oauth2-bearer $root --json '{"name": "gardens"}'
    curl $url/subscription --oauth2-bearer $ann -X PUT --json '{
      "topics": [{"topic": "gardens", "weight": 3}], "length": 10,
      "schedule": {"repeat": "daily", "hour": 7, "time_zone": "Europe/Paris"}}'
    post=$(curl -s $url/topics/gardens/posts --oauth2-bearer $root --json '{
      "title": "Frost tonight", "body": "Cover the\ntomatoes."}' | sed 's/.*"id":"\([^"]*\)".*/\1/')
    curl $url/posts/$post/comments --oauth2-bearer $ann --json '{"text": "And the beans."}'
    curl $url/editions --oauth2-bearer $ann

That list is empty until 7:00 in Paris. Then `GET /editions/1` has something like this:

    {"number": 1, "cutoff": "2027-01-07T06:00:00.000Z", "issued_at": "2027-01-07T06:00:00.004Z",
     "length": 10, "size": 1, "left_out": 0,
     "sections": [{"topic": "gardens", "weight": 3, "left_out": 0, "owed": 0.000000,
       "items": [{"post": "0664…", "title": "Frost tonight", "writer": "root",
                  "discussion": 1, "essential": false, "carried": false,
                  "excerpt": "Cover the tomatoes.",
                  "latest_comment": {"writer": "ann", "excerpt": "And the beans."}}]}]}

`owed` is the places that the topic is owed after this edition, and is negative if it's had extra.
It's the topic's exact shares so far, less the places it got, shown to the nearest millionth. Places
go by the exact amounts, so two that differ at all are no tie, even if they're shown alike.

`excerpt` is the opening of the post's body, or `""` if it has none. `latest_comment` is the newest
comment that isn't hidden or by the post's writer, and is absent if there's none. Both are fixed when
the edition is issued. Each excerpt is made like this:

1. Each run of spaces, tabs, carriage returns and line feeds becomes one space, and any at either end
   is dropped.
2. If that leaves 140 characters or fewer, it's the excerpt.
3. Otherwise it's as many whole words as fit in 139 characters, and then "…".
4. If those words come to fewer than 70 characters, counting the spaces between them, it's instead
   the first 139 characters that step 1 left, and then "…".

## Routes

| Route | Who | Body |
|-|-|-|
| `POST /join`, `POST /login` | Anyone | `name`, `password`. The reply has a bearer `token` |
| `POST /logout` | Members | |
| `PUT`, `DELETE /editors/:name` | Admins | Appointing a suspended member gives 409 |
| `POST /topics` | Editors | `name` (up to 40 of a-z, 0-9 and -), optional `description` (500 characters) |
| `GET /topics` | Members | |
| `POST /topics/:topic/posts` | Members | `title` (200 characters), optional `body` (10,000). 100 a day |
| `GET /topics/:topic/posts`, `GET /posts/:id` | Members | |
| `POST /posts/:id/comments` | Members | `text` (2,000 characters). 1,000 a day |
| `GET /posts/:id/comments` | Members | |
| `PUT`, `DELETE /posts/:id/essential` | Editors | |
| `PUT`, `DELETE /posts/:id/hidden` | Editors | For `PUT`, a `reason` (200 characters) |
| `PUT`, `DELETE /posts/:id/comments/:comment/hidden` | Editors | The same |
| `PUT`, `DELETE /members/:name/suspended` | Editors | The same. An editor or an admin gives 409 |
| `GET /moderation` | Editors | |
| `PUT /subscription` | Its reader | Up to 50 `topics`, with weights of 1 to 100, a `length` of 1 to 100, and a `schedule`, whose `repeat` is `daily` or one of `mondays` to `sundays` |
| `GET`, `DELETE /subscription` | Its reader | |
| `GET /editions`, `GET /editions/:number` | Their reader | |
| `GET /healthz` | Anyone | |

A list is `{"items": […], "next": …}`. Pass `next` back as `?from=`, and set the page's size with
`?limit=`. An error is `{"error": code, "message": …}`. A write that repeats an `idempotency-key`
header isn't done twice.

Joining gives 400 `bad_name` if the name has one of a to z or A to Z together with a Greek, Cyrillic
or Armenian character (U+0370 to U+058F), or has any full-width character (U+FF01 to U+FF5E).
Accounts that already have such names work as usual.

Posts and comments have a field `hidden`. An ordinary member's lists skip those for which it's true,
and fetching a hidden post or its comments gives them 410 `hidden`. Commenting on one gives
everybody that. A suspended member who posts or comments gets 403 `suspended`, with the reason in
the message.

`GET /moderation` lists the editors' changes, newest first. Each has `at`, `editor`, `action`
(`hide`, `unhide`, `suspend` or `reinstate`), any `reason`, and its target: `post`, `post` and
`comment`, or `member`.

`GET /healthz` gives 503 while any reader's cutoff has been waiting for more than five minutes, and
200 again once none has. So a 503 means that editions aren't going out on time: the data can't be
saved, or the server is still working through a backlog, as after an outage. The log says which
cutoffs are stuck and why, but the reply doesn't, and other routes go on as usual. A cutoff that was
skipped for a suspension isn't waiting. The check also gives 503 while the server is shutting down,
blocked or nearly out of memory, and may not answer at all if the disk hangs. Its answer may be a
quarter of a second old.

## What's proved, and what isn't

The proofs cover calls that return, and trust the library's store, its indexes and sign-in. Those
about an edition's contents stop at the edition that's stored.

A post's `discussion`, its rank and its second chance all come from a stored list of its commenters,
and the proofs trust that list. It should have everyone who has commented, apart from the post's
writer and anyone whose comments there have each been hidden. That it does is only tested.

**Proved of every route and job**
- No post appears in two of a reader's editions.
- No edition is longer than its reader asked for, none is changed or removed once issued, and each
  reader's are numbered from 1 without gaps.
- No edition is issued to a reader who's suspended.
- A subscription is changed only by its reader or their cutoff. Unless it's stopped, only an edition
  alters what its topics are owed or where its next edition begins, so a skipped cutoff doesn't.
- An edition is issued only when its reader's saved cutoff has come, and any next one is then in the
  future. Once a cutoff has come, the subscription can't be changed or stopped without an edition
  being issued, unless its reader is suspended. Both go by the machine's clock (see NOTES.md).
- A new post or flag is put in order after all earlier ones.
- A subscription or an edition is opened only for its reader, apart from the cutoff's time, which
  the scheduler and the health check read.

**Proved of a cutoff,** in src/issuing.stet and what it calls
- When it's run for a reader who's due, it saves the edition that's described here, and what the
  next one needs. If they're suspended, it only moves their cutoff into the future. For anyone else
  it does nothing. That it's run on time, and when the next one falls, are only tested.
- The edition has the cutoff that was due, the time that it was issued and the reader's `length`.
- The posts on offer are exactly those of the reader's topics that they haven't had, from where the
  last edition said to look, apart from ordinary leftovers that nobody has discussed, and posts that
  are hidden or by a suspended member. That the search meets none twice is checked on every call.
- Each post on offer is either shown or counted in its section's `left_out`. An edition is either
  full or leaves nothing out, so a quiet topic's places go to the others.
- No essential post loses its place to an ordinary one. If one doesn't fit, or is hidden, the next
  edition is told to look back far enough for it. For ordinary posts, it's told to look back one
  edition.
- Within a topic and a kind, the most discussed posts are picked and come first, and a tie goes to
  the one that was posted or flagged first. While anyone is suspended, a post's discussion leaves
  them out.
- The places are divided twice, for essential posts and then for ordinary ones, by the reader's
  weights, in the order of their list, starting from the debts that their last edition left. The
  debts that result are handed on exactly, and shown to the nearest millionth, or as 0 if nothing.
- In each division, no topic with a post left ends up owed over a place more than a topic that was
  given one, and a tie goes to the topic that's listed first.
- A division's shares add up to the places that it fills, and follow the weights exactly, unless a
  topic can fill no more. Each topic is then owed exactly what it was before, plus its share, less
  its places. One with nothing on offer keeps just what it was owed.
- Each item has the excerpt of its own post's body.
- A `latest_comment` has the writer and the excerpt of a comment on that post. That it's the newest,
  and is there whenever there's one to show, is only tested.
- No comment is quoted that's hidden, by a suspended member or by the post's writer. If the search
  has to skip a flood of those, this is checked on every call instead.
- Which posts are picked, and their order, don't depend on any post's or comment's words.

**Proved of an excerpt,** in src/excerpt.stet
- It's exactly what the four steps above give.
- It's never longer than 140 characters. Apart from its spacing and a closing "…", it's just the
  opening of what was written.
- One that's cut short has 70 to 139 characters before its "…".

**Proved of a change of subscription,** in src/subscriptions.stet
- One that's accepted is saved as it was asked for, with a cutoff that's still to come. Which ones
  are accepted is only tested.

**Proved of reading,** in src/access.stet, src/posts.stet and src/comments.stet
- The check on fetching a post or its comments passes just if the post exists, and either it isn't
  hidden or the caller is an editor.
- A list's filter drops a post or a comment just if it's hidden and the caller isn't an editor. That
  the routes use the check and the filters is only tested.

**Proved of two replies,** in src/privacy.stet
- Nothing in another reader's subscription or editions, or whether they have any, changes what
  `GET /subscription` or `GET /editions/:number` finds or refuses. That trusts the handlers to pass
  the real caller. It says nothing of timing, which shows in `issued_at` (see NOTES.md).

**Checked at every change,** which saves nothing if one fails
- No post is twice in one edition, and none in a new edition is hidden.
- Only editors add topics and flag posts. Posts and comments never change, and stay within quota.
  Each post is queued under its own topic, with its own writer.
- Nothing is hidden, suspended or brought back without an editor's entry in the list, and no entry
  changes. A suspended member neither posts nor comments.
- Whenever a comment is added, hidden or unhidden, the post's list of commenters and their count
  are brought up to date. The check decides who belongs there by the same code that keeps the list,
  so it would catch a missed update, but not a wrong rule.

**Only tested**
- Reading and writing JSON.
- Whole histories of posts, comments, flags, hiding, suspensions of writers and of the reader,
  reordered topics, stops and outages, against a plain model that says exactly which items each
  edition has, in what order, which were carried, and what they quote.
- That hiding or suspending, undone before a cutoff, leaves every edition as it would have been.
- That no reply to an ordinary member gives away a hidden post's or comment's words.
- That `GET /moderation` gives the list from before or after, wherever in the request a member joins
  and is suspended.
- Which names may join, and that an account which already has a look-alike name works. The sample is
  in old_data/before_stricter_rules/.
- That no editor is suspended, and no suspended member is appointed.
- That posts and comments from before moderation can be hidden, and that a suspension covers them.
  The sample is in old_data/before_moderation/.
- Each topic's places and `owed` against an exact model, for up to ten years, and that shortchanged
  topics catch up.
- That data which the first version saved opens with its editions unchanged, and goes on from its
  debts and leftovers. The sample is in old_data/first_version/.
- When cutoffs fall, across time zones, clock changes, outages and schedule changes.
- That a cutoff takes little memory, however many posts are on offer, and that a flood of comments
  doesn't hold it up.
- Crashes, disk faults and races at a cutoff, and what `GET /healthz` says while one is held up.
- That no other reply, such as the list of editions, gives away another's subscription or edition,
  before a cutoff or after it.
- The largest inputs, by test/run.stet, and a real cutoff under load, by slow/cutoff.py.

## How long a cutoff takes

Editions are issued one at a time, and other writes wait for each. One takes about 1.5 µs for each
post on offer. With 50,000 on offer to each of 500 readers, the last came 34 s after the cutoff.

While anyone is suspended, each commenter on a post that's on offer adds about 0.6 µs. An essential
post that stays hidden makes its readers' cutoffs look again at the topic's essential posts since.

Excerpts add 15 to 50 µs for each item. Stepping over a comment that can't be quoted takes 0.5 to
1 µs. After ten of those for each of the post's commenters, the search looks up each commenter
instead, so 100,000 comments by suspended members on a post with one other commenter add nothing.

Each post keeps about 100 bytes of memory for good, and each of its commenters about 20. A cutoff
only adds a shortlist for each topic.

## Limits for an operator

- **Anyone may join, and nothing is erased.** One address can make 600 accounts an hour, and each
  may write 100 posts and 1,000 comments a day. A flood makes cutoffs late, and in the end fills the
  disk or the memory. Once three quarters of `STET_MEMORY` is in use, writes get 507 until you raise
  it. So watch both, and limit `POST /join` at a proxy if you need to. Editors can still hide and
  suspend then. Suspending stops an account's editions, but frees nothing, and doesn't stop someone
  from joining again. A list has to step over what's hidden, which took 1.4 s for 300,000 posts in a
  row.
- **Other look-alike names, such as "r00t", can still join.** An edition shows only a writer's name,
  so readers may take one for somebody else's. An editor can suspend it.
- **Saved cutoffs stay if the machine's clock is set back.** If it was 20 days fast, nobody gets an
  edition for 20 days, unless they save their subscription again. Someone who saves theirs after
  it's gone back past their last cutoff gets a second edition for that cutoff, with no post
  repeated. So have the clock right before you start the server.
- **The first start on data from before moderation is slow,** at about 20 s for each million posts
  and comments, since it notes who wrote each. It goes on if it's interrupted. An older build can't
  open the data afterward, so take a backup first.
- **A build from before excerpts can't open the data** once an edition has one, so take a backup
  before you upgrade.
