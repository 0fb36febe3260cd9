// Starts and calls the built server, whose path is in PROGRAM and whose address is in URL.
import exec
import json
import settings
import web

const password = "a long password"

// Starts the server, and waits until it says that it's ready.
pub fn start() -> exec.Child {
  program = settings.program("PROGRAM") else panic("PROGRAM isn't set")
  options = exec.Start {
    output: :pipe,
    overrides: exec.any_environment(),
    settings: [
      exec.EnvVar { name: "MANAGER_NAME", value: "manager" },
      exec.EnvVar { name: "MANAGER_PASSWORD", value: "a long password" },
    ],
  }

  :started(server) = exec.start(program, options) else panic("the server didn't start")
  if Exec.stream(server, :output)?.next() is none { panic("the server didn't start") }
  server
}

pub type Person { pub id: Text, pub api: web.Client }

pub fn enter(path: Url, name: Str) -> Person {
  url = settings.url("URL") else panic("URL isn't set")
  var api = web.Client { site: web.site(url) }
  login = json.object().put("name", name).put("password", password).finish()
  member = api.post_json<Member>(path, login)
  api.auth = web.bearer_from_secret(copy member.token, url)
  Person { id: member.id, api }
}

data Member is json.Json { id: Text, token: Text }

pub fn hire(manager: Person, role: Str) -> Person {
  person = enter("/join", role)
  _ = manager.put("/staff/{person.id}", json.object().put("role", role))
  person
}

pub fn Person.get(self, path: Url) -> json.Doc { json.parse(@api.get(path).body) }

pub fn Person.post(self, path: Url, take body: json.Writer) -> json.Doc {
  json.parse(@api.post(path, :json(body.finish())).body)
}

pub fn Person.put(self, path: Url, take body: json.Writer) -> json.Doc {
  json.parse(@api.request(path, web.Request { method: "PUT", body: :json(body.finish()) }).body)
}

pub fn Person.delete(self, path: Url) { _ = @api.request(path, web.Request { method: "DELETE" }) }

// `story` is the investigation's path.
pub fn Person.pass(self, story: Url, sentence: Str, words: Str) {
  body = json.object().put("text", words).finish()
  request = web.Request { method: "PUT", body: :json(body) }
  _ = @api.request("{story}/sentences/{sentence}/pass", request)
}
