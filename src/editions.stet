// Issuing editions on time, and fetching them.
import error
import json { Json }
import server/http { Request, SignedIn }
import server/jobs
import server/verbs { Verbs }
import ./access
import ./edition { Edition, Item, Section }
import ./issuing
import ./paging { Listing, PageQuery, listing }
import ./state { State, database }

pub fn add_routes(edit router: http.Router<Text>) {
  router.read("GET /editions", list)
  router.read("GET /editions/:number", show)

  database.background(edit router, operator => {
    jobs.when_due(
      database,
      state => state.digests.times(it => it.cutoff),
      (state, tx, reader) => {
        tx.act_for(operator, reader)
        issuing.issue_if_due(edit state, tx)
      },
    )
  })
}

const longest_wait = 5m

// Returns whether anyone's cutoff has been waiting too long. It reads only the scheduler's index,
// which is in memory, so it works while the disk doesn't.
pub fn are_late(state: State, now: Moment) -> Bool {
  state.digests.all_by(it => it.cutoff.index).before(now - longest_wait).count() > 0
}

pub type Places = Decimal(6)

pub data QuoteView is Json { writer: Text, excerpt: Text }

pub data ItemView is Json {
  post: Text,
  title: Text,
  writer: Text,
  discussion: Int,
  essential: Bool,
  carried: Bool,
  excerpt: Text?,
  latest_comment: QuoteView?,
}

pub data SectionView is Json {
  topic: Text,
  weight: Int,
  items: List<ItemView>,
  left_out: Int,
  owed: Places,
}

// A list of editions leaves out `sections`.
pub data EditionView is Json {
  number: Int,
  cutoff: Moment,
  issued_at: Moment,
  length: Int,
  size: Int,
  left_out: Int,
  sections: List<SectionView>? = none,
}

fn summary(number: Int, edition: Edition) -> EditionView {
  EditionView {
    number,
    cutoff: edition.cutoff,
    issued_at: edition.issued_at,
    length: edition.length,
    size: edition.size(),
    left_out: edition.left_out(),
  }
}

fn in_full(number: Int, edition: Edition) -> EditionView {
  EditionView { ..summary(number, edition), sections: edition.sections.map(section_view) }
}

fn section_view(section: Section) -> SectionView {
  SectionView {
    topic: section.topic,
    weight: section.weight,
    items: section.items.map(item_view),
    left_out: section.left_out,
    owed: Places.units(section.owed),
  }
}

fn item_view(item: Item) -> ItemView {
  ItemView {
    post: item.post_id,
    title: item.title,
    writer: item.writer,
    discussion: item.discussion,
    essential: item.is_essential,
    carried: item.is_carried,
    excerpt: item.excerpt,
    latest_comment: item.latest_comment.map(it => QuoteView {
      writer: it.writer,
      excerpt: it.excerpt,
    }),
  }
}

fn list(caller: SignedIn<Text>, request: Request, query: PageQuery) -> Listing<EditionView> {
  database.read(request, state => {
    viewer = access.viewer_for(caller)
    newest_first = state.editions.all().under(viewer.id()).reversed()
    listing(newest_first.page(query.from, query.limit, ((_, number), stored) => {
      summary(number, try viewer.open(stored))
    }))
  })
}

fn show(caller: SignedIn<Text>, request: Request, number: Int) -> EditionView {
  database.read(request, state => edition_for(access.viewer_for(caller), state, number))
}

pub fn edition_for(viewer: access.Viewer, state: State, number: Int) -> EditionView {
  in_full(number, error.found(viewer.edition(state, number)))
}
