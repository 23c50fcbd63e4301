// A file store that lets a tester skip a repeat upload by passing a spot check of the file's bytes.
// NOTES.md lists the rules that must always hold, and README.md says what checks each of them.

import cores
import settings
import system
import server/auth
import server/config
import server/http
import server/saved_state
import ./challenges
import ./client_files
import ./clients
import ./disk { FilesFolder }
import ./file_cleanup
import ./housekeeping
import ./pieces
import ./privacy
import ./public_files
import ./recovery
import ./sharing
import ./state { database, operator_role }
import ./tester_keys

fn add_routes(edit router: http.Router<Text>) {
  clients.add_routes(edit router)
  tester_keys.add_routes(edit router)
  client_files.add_routes(edit router)
  public_files.add_routes(edit router)
  challenges.add_routes(edit router)
  pieces.add_routes(edit router)
  file_cleanup.add_job(edit router)
  sharing.add_job(edit router)
  router.health("/healthz", () => true)
}

fn sign_in(operators: config.Tokens, request: http.SignInRequest) -> auth.SignIn<Text> {
  if auth.verify_token(request.bearer(), operators) is some(proof) {
    return auth.by_proof(proof, operator_role)
  }

  tester_keys.sign_in(request)
}

pub fn main() {
  system.private_file_modes()  // so that this machine's other users can't read what it saves
  host = settings.host("HOST") else "127.0.0.1"
  port = settings.port("PORT") else 8080
  data = settings.path("DATA") else "data"
  folder = FilesFolder { path: "{data}/files" }
  delay = housekeeping.Delay {
    shortest: settings.duration("HOUSEKEEPING_DELAY") else housekeeping.usual_delay,
  }

  lifetime = pieces.Lifetime {
    length: settings.duration("UNFINISHED_LIFETIME") else pieces.usual_lifetime,
  }

  operators = config.tokens_from_env("OPERATOR_TOKENS")
  http_config = http.Config {
    max_body: 65_536,
    calls_per_tenant: 64,
    staff_role: operator_role,
    logged_params: ["client", "id"],
  }

  // Check the settings first, since opening the data may upgrade it, and that can't be undone.
  http_config.validate(host)
  recovery.require_store(data, folder)
  with saved_state.Store = database.open(),
      settings.Given = settings.give(folder),
      settings.Given = settings.give(delay),
      settings.Given = settings.give(lifetime) {
    recovery.put_files_in_order(folder, set_aside: "{data}/set-aside")
    cores.each(config.core_count(port), _ => {
      http.serve(
        host,
        port,
        http_config,
        request => sign_in(operators, request),
        http.coded_errors,
        add_routes,
        store: database.upkeep(),
      )
    })
  }
}
