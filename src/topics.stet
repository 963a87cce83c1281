// The topics that writers post under and readers follow.
import error
import json { Json }
import server/http { Created, Reply, Request, Response, SignedIn }
import server/verbs { Verbs }
import ./access { Editor }
import ./paging { Listing, PageQuery, listing }
import ./state { Description, Topic, TopicName, database }

pub fn add_routes(edit router: http.Router<Text>) {
  router.read("GET /topics", list)
  router.write("POST /topics", create)
}

data TopicBody is Json { name: TopicName, description: Description = "" }

fn list(_: SignedIn<Text>, request: Request, query: PageQuery) -> Listing<TopicBody> {
  database.read(request, state => {
    listing(state.topics.all().page(query.from, query.limit, (name, topic) => {
      TopicBody { name, description: topic.description }
    }))
  })
}

fn create(editor: Editor, request: Request, new: TopicBody) -> Response {
  database.write(request, editor.caller, (state, _) => {
    if state.topics.has(new.name) { fail error.conflict("That topic exists.", code: "taken") }
    state.topics.insert(new.name, Topic { description: new.description })
    Created(new).respond()
  })
}
