// Sends the built server the largest input of each kind, and checks that it survives a kill. A
// cutoff can't be reached here without waiting for the real clock, so slow/cutoff.py does that.
import exec
import json { Json }
import settings
import unix
import web

data Login is Json { name: Text, password: Text }
data Joined is Json { token: Text }
data Created is Json { id: Text }
data Post is Json { title: Text, body: Text, essential: Bool }
data Comment is Json { text: Text, hidden: Bool }
data Decision is Json { reason: Text }
data Page<T> { items: List<T> }
Page<T: Json> is Json

const admin_name = "root"
const admin_password = "a long password"

// The longest way that JSON can spell one character.
const escaped_smile = `\ud83d\ude00`

// Starts the server, and waits until it says that it's ready.
fn start() -> exec.Child {
  program = settings.program("PROGRAM") else panic("PROGRAM isn't set")
  options = exec.Start {
    output: :pipe,
    error: :inherit,
    settings: [
      exec.EnvVar { name: "ADMIN_NAME", value: admin_name },
      exec.EnvVar { name: "ADMIN_PASSWORD", value: admin_password },
    ],
    overrides: exec.any_environment(),
  }

  :started(server) = exec.start(program, options) else panic("the server didn't start")
  if Exec.stream(server, :output)?.next() is none { panic("the server didn't start") }
  server
}

fn send(api: web.Client, method: Str, path: Url, body: Str) -> web.Response {
  api.request(path, web.Request { method, body: :bytes("application/json", body.bytes) })
}

fn main() {
  url = settings.url("URL") else panic("URL isn't set")
  var api = web.Client { site: web.site(url) }, server = start()
  login = Login { name: admin_name, password: admin_password }
  token = api.post_json<Joined>("/login", json.encode(login)).token
  api.auth = web.bearer_from_secret(copy token, url)

  topics = List.filled_by(50, i => i.zero_pad(40))
  for topic in topics {
    description = escaped_smile.repeat(500)
    _ = send(api, "POST", "/topics", "\{\"name\":\"{topic}\",\"description\":\"{description}\"}")
  }

  interests = topics.map(topic => "\{\"topic\":\"{topic}\",\"weight\":100}").join(",")
  schedule = `{"repeat":"sundays","hour":23,"time_zone":"America/Argentina/ComodRivadavia"}`
  _ = send(
    api,
    "PUT",
    "/subscription",
    "\{\"topics\":[{interests}],\"length\":100,\"schedule\":{schedule}}",
  )

  longest_post =
    "\{\"title\":\"{escaped_smile.repeat(200)}\",\"body\":\"{escaped_smile.repeat(10_000)}\"}"
  var id = ""
  for _ in 0..100 {
    id = json.decode<Created>(send(api, "POST", "/topics/{topics[0]}/posts", longest_post).body).id
  }

  _ = send(api, "PUT", "/posts/{id}/essential", "")
  longest_comment = "\{\"text\":\"{escaped_smile.repeat(2_000)}\"}"
  grounds = "\{\"reason\":\"{escaped_smile.repeat(200)}\"}"
  for _ in 0..200 {
    comment = json.decode<Created>(send(api, "POST", "/posts/{id}/comments", longest_comment).body)
    _ = send(api, "PUT", "/posts/{id}/comments/{comment.id}/hidden", grounds)
  }

  longest_name = "{"e".repeat(52)}@example.org"
  _ = send(api, "POST", "/join", json.encode(Login {
    name: longest_name,
    password: admin_password,
  }))

  _ = send(api, "PUT", "/members/{longest_name}/suspended", grounds)
  _ = send(api, "PUT", "/posts/{id}/hidden", grounds)

  _ = exec.stop(server, :kill, 0s)
  server = start()
  _ = api.get("/subscription")
  posts = api.get_json<Page<Post>>("/topics/{topics[0]}/posts?limit=200").items
  if posts[0] != Post { title: "😀".repeat(200), body: "😀".repeat(10_000), essential: true } {
    panic("the post is lost")
  }

  comments = api.get_json<Page<Comment>>("/posts/{id}/comments?limit=200").items
  if comments[0].text != "😀".repeat(2_000) { panic("the comment is lost") }
  if not comments.all(comment => comment.hidden) { panic("a comment is no longer hidden") }

  decisions = api.get_json<Page<Decision>>("/moderation?limit=200").items
  if decisions != List.filled(200, Decision { reason: "😀".repeat(200) }) {
    panic("a decision is lost")
  }

  // On Windows, :term is a kill.
  stopped = exec.stop(server, :term, 10s)
  if stopped is not :exited(0) and Process.system() is not :windows {
    panic("the server didn't stop cleanly")
  }
}
