// Starts the built board and calls it, for the scripts.
import exec
import json { Json }
import settings
import web

pub data Session is Json { token: Text }
pub data Key is Json { key: Text }

pub fn start_board(password: Setting, memory: Setting = "1G") -> exec.Child {
  program = settings.program("PROGRAM") else panic("PROGRAM isn't set")
  options = exec.Start {
    output: :pipe,
    settings: [
      exec.EnvVar { name: "ADMIN_NAME", value: "ann" },
      exec.EnvVar { name: "ADMIN_PASSWORD", value: password },
      exec.EnvVar { name: "STET_BEHIND_PROXY", value: "http" },
      exec.EnvVar { name: "HOSTS", value: "127.0.0.1" },
      exec.EnvVar { name: "STET_LINGER", value: "5s" },
      exec.EnvVar { name: "STET_MEMORY", value: memory },
    ],
    overrides: exec.any_environment(),
  }

  :started(board) = exec.start(program, options) else panic("the board didn't start")
  if Exec.stream(board, :output)?.next() is none { panic("the board didn't start") }
  board
}

pub fn bearer_of(token: Str, url: Url) -> web.Client {
  web.Client { site: web.site(url), timeout: 60s, auth: web.bearer_from_secret(token, url) }
}

pub fn log_in(reader: web.Client, password: Str) -> Session {
  login = json.object().put("name", "ann").put("password", password).finish()
  reader.post_json<Session>("/login", login)
}

// Returns none if there's no reply.
pub fn status_of(api: web.Client, path: Url, request: web.Request = web.Request {}) -> u16? {
  :response(response) = api.send(path, request) else return none
  response.status
}
