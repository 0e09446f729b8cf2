// A service that tracks the burst credits of small databases. NOTES.md lists the rules that must
// always hold, and README.md says what checks each one.

import cores
import settings
import system
import server/auth
import server/config
import server/http
import server/members
import server/private_rows
import server/saved_state
import server/saved_state_disk
import ./access
import ./accounts
import ./customers
import ./hosts
import ./state { storage }

// Only access.stet and the store's rules open a customer's rows.
claim never uses private_rows.read_as except [
  access.customer,
  access.customer_in,
  access.read_as_host,
  state.State.rules,
]

fn add_routes(edit router: http.Router<Text>) {
  accounts.add_routes(edit router)
  customers.add_routes(edit router)
  hosts.add_routes(edit router)
  router.health("/healthz", () => true)
}

fn sign_in(host_tokens: config.Tokens, request: http.SignInRequest) -> auth.SignIn<Text> {
  if auth.verify_token(request.bearer(), host_tokens) is some(proof) {
    return auth.by_proof(proof, state.host_role)
  }

  members.identify_caller(request, storage.members())
}

fn main() {
  system.private_file_modes()  // so that this machine's other users can't read what it saves
  host = settings.host("HOST") else "127.0.0.1"
  port = settings.port("PORT") else 8080
  host_tokens = config.tokens_from_env("HOST_TOKENS")
  http_config = http.Config { max_body: 65_536, staff_role: state.host_role, logged_params: ["id"] }

  // Check the settings first, since opening the data may upgrade it, and that can't be undone.
  http_config.validate(host)
  with saved_state.Store = saved_state_disk.open(storage) {
    cores.each(config.core_count(port), _ => {
      http.serve(
        host,
        port,
        http_config,
        request => sign_in(host_tokens, request),
        http.coded_errors,
        add_routes,
        store: storage.upkeep(),
      )
    })
  }
}
