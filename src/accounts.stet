// Signing up, and logging in and out.
import error
import json { Json }
import settings
import sha256
import server/http { Anyone, NoLimit, Request, Response, SignedIn }
import server/members
import server/verbs { Verbs }
import ./state { database }

data Me is Json { id: Text }

// What it takes to join. `code_hash` is none if anyone may.
pub type Door { code_hash: [u8; 32]? }

pub fn Door.from_env() -> Door {
  Door { code_hash: settings.secret("JOIN_CODE").map(code => sha256.sha256(code.expose())) }
}

// Hashes are compared, so that the time taken doesn't even give away the code's length.
fn Door.admits(self, request: Request) -> Bool {
  wanted = @code_hash else return true

  // A header that's sent twice is a 400 elsewhere.
  sent = request.header_bytes("join-code") catch error.Error { status: 400, .. } { none }
  sent is some(code) and sha256.constant_time_eq(sha256.sha256(code), wanted)
}

pub fn add_routes(edit router: http.Router<Text>) {
  router.write("POST /logout", log_out)
  router.read("GET /me", (caller: SignedIn<Text>) => Me { id: caller.id })

  // These hash a password, so they get a longer time limit.
  router.with(members.slow, group => {
    group.write("POST /join", join)
    group.write("POST /login", log_in)
  })
}

// server/members limits these two itself.
fn join(_: Anyone<NoLimit>, request: Request) -> Response {
  claim before members.sign_up_by_name(_, _) { Door.admits(_, _) returned true }

  if not settings.Given<Door>.get().admits(request) {
    fail error.forbidden("joining needs the right Join-Code header", code: "bad_join_code")
  }

  members.sign_up_by_name(request, database)
}

fn log_in(_: Anyone<NoLimit>, request: Request) -> Response {
  members.log_in_by_name(request, database)
}

fn log_out(caller: SignedIn<Text>, request: Request) -> Response {
  members.log_out(request, caller, database)
}
