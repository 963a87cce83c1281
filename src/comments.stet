// The discussion under each post.
import json { Json }
import server/http { Created, Reply, Request, Response, SignedIn }
import server/verbs { Verbs }
import ./access
import ./paging { Listing, PageQuery, listing }
import ./state { Comment, CommentText, State, byline_for, database }

pub fn add_routes(edit router: http.Router<Text>) {
  router.write("POST /posts/:id/comments", create)
  router.read("GET /posts/:id/comments", list)
}

data NewComment is Json { text: CommentText }
data CommentView is Json { id: Text, writer: Text, posted_at: Moment, text: Text, hidden: Bool }

fn view(state: State, key: (Text, Text), comment: Comment) -> CommentView {
  CommentView {
    id: key.1,
    writer: comment.byline.name,
    posted_at: comment.byline.at,
    text: comment.text,
    hidden: state.is_comment_hidden(key, comment),
  }
}

fn create(caller: SignedIn<Text>, request: Request, id: Str, new: NewComment) -> Response {
  database.write(request, caller, (state, tx) => {
    access.permit_commenting(state, tx, id)
    comment_id = tx.new_id()
    comment = Comment { byline: byline_for(tx), text: new.text }
    state.add_comment(id, comment_id, comment)
    Created(view(state, (id, comment_id), comment)).respond()
  })
}

fn list(
  caller: SignedIn<Text>,
  request: Request,
  id: Str,
  query: PageQuery,
) -> Listing<CommentView> {
  database.read(request, state => {
    access.permit_reading(caller, state, id)
    oldest_first = state.comments.all().under(id)
    listing(oldest_first.page(query.from, query.limit, (key, comment) => {
      view_if_readable(caller, state, key, comment)
    }))
  })
}

// Returns none if the caller's lists skip this comment.
fn view_if_readable(
  caller: SignedIn<Text>,
  state: State,
  key: (Text, Text),
  comment: Comment,
) -> CommentView? {
  spec is_hidden = state.hidden_comments.row(key) is not none
    or state.suspensions.row(comment.byline.member_id) is not none
  claim (result is none) == (caller.role < access.editor_role and is_hidden)

  shown = view(state, key, comment)
  if access.may_read(caller, shown.hidden) { shown } else { none }
}
