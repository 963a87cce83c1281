// Writing, reading and flagging posts.
import error
import json { Json }
import server/http { Created, Reply, Request, Response, SignedIn }
import server/verbs { Verbs }
import ./access { Editor }
import ./paging { Listing, PageQuery, listing }
import ./state { Body, Post, State, Title, TopicName, byline_for, database }

pub fn add_routes(edit router: http.Router<Text>) {
  router.write("POST /topics/:topic/posts", create)
  router.read("GET /topics/:topic/posts", list)
  router.read("GET /posts/:id", show)
  router.write("PUT /posts/:id/essential", flag)
  router.write("DELETE /posts/:id/essential", unflag)
}

data NewPost is Json { title: Title, body: Body = "" }

data PostView is Json {
  id: Text,
  topic: Text,
  writer: Text,
  posted_at: Moment,
  title: Text,
  body: Text,
  discussion: Int,
  essential: Bool,
  hidden: Bool,
}

fn view(state: State, id: Str, post: Post) -> PostView {
  standing = state.standing(id)
  PostView {
    id,
    topic: post.topic,
    writer: post.byline.name,
    posted_at: post.byline.at,
    title: post.title,
    body: post.body,
    discussion: state.discussion(standing),
    essential: standing.is_essential(),
    hidden: state.is_post_hidden(standing),
  }
}

fn create(caller: SignedIn<Text>, request: Request, topic: TopicName, new: NewPost) -> Response {
  database.write(request, caller, (state, tx) => {
    access.permit_writing(state, tx)
    _ = error.found(state.topics.get(topic))
    id = tx.new_id()
    post = Post { topic, byline: byline_for(tx), title: new.title, body: new.body }
    state.add_post(id, post)
    Created(view(state, id, post)).respond()
  })
}

fn list(
  caller: SignedIn<Text>,
  request: Request,
  topic: TopicName,
  query: PageQuery,
) -> Listing<PostView> {
  database.read(request, state => {
    _ = error.found(state.topics.get(topic))
    newest_first = state.posts.all_with_key(it => it.topic, topic).reversed()
    listing(newest_first.page(query.from, query.limit, (id, post) => {
      view_if_readable(caller, state, id, post)
    }))
  })
}

// Returns none if the caller's lists skip this post.
fn view_if_readable(caller: SignedIn<Text>, state: State, id: Str, post: Post) -> PostView? {
  claim state.standings.row(id) is some(standing)
    and (result is none) == (caller.role < access.editor_role and state.hides(standing))

  if not access.may_read(caller, state.is_post_hidden(state.standing(id))) { return none }
  view(state, id, post)
}

fn show(caller: SignedIn<Text>, request: Request, id: Str) -> PostView {
  database.read(request, state => {
    access.permit_reading(caller, state, id)
    view(state, id, error.found(state.posts.get(id)))
  })
}

fn flag(editor: Editor, request: Request, id: Str) -> Response {
  database.write(request, editor.caller, (state, _) => {
    state.set_essential(id, true)
    http.empty(204)
  })
}

fn unflag(editor: Editor, request: Request, id: Str) -> Response {
  database.write(request, editor.caller, (state, _) => {
    state.set_essential(id, false)
    http.empty(204)
  })
}
