// Royalties by words read: an HTTP service that divides each subscriber's fee among the authors
// whose words they newly read. NOTES.md lists what must always hold, and README.md what checks it.

import cores
import settings
import system
import server/auth
import server/config
import server/http
import server/members
import server/rules
import server/saved_state
import ./authors
import ./catalog
import ./finance
import ./member_routes
import ./payout_routes
import ./privacy
import ./reports
import ./state { admin_role, database, finance_role }

fn add_routes(edit router: http.Router<Text>) {
  authors.add_routes(edit router)
  catalog.add_routes(edit router)
  finance.add_routes(edit router)
  member_routes.add_routes(edit router)
  payout_routes.add_routes(edit router)
  reports.add_routes(edit router)
  router.health("/healthz", () => true)
}

fn sign_in(request: http.SignInRequest) -> auth.SignIn<Text> {
  members.identify_caller(request, database.members())
}

fn read_admin_role() -> Int {
  // `settings` takes an empty value as unset, which would use up the name on too low a role.
  if Env.get("ADMIN_ROLE") is some(value) and value.is_empty() {
    fail settings.invalid("ADMIN_ROLE", "can't be empty")
  }

  settings.int("ADMIN_ROLE", min: admin_role, max: 1_000) else admin_role
}

// Months that were closed by a version without payouts have no credits. `State.rules` refuses any
// other change until they do.
fn credit_old_statements() {
  database.change(rules.no_caller(), (state, tx) => {
    tx.allow_when_full()
    state.credits.catch_up(state.ledger, state.books)
  })
}

pub fn main() {
  system.private_file_modes()  // so that this machine's other users can't read what it saves
  host = settings.host("HOST") else "127.0.0.1"
  port = settings.port("PORT") else 8080
  new_admin_role = read_admin_role()
  http_config = http.Config {
    max_body: 65_536,
    staff_role: finance_role,
    logged_params: ["id", "month", "number"],
  }

  // Once its key had expired, a repeated fee would undo a later correction. The limit on a caller's
  // keys counts all that are kept, so it would stop finance for good after a few months of fees.
  store_options = saved_state.Options {
    idempotency_key_ttl: forever,
    max_idempotency_keys_per_caller: system.no_limit,
  }

  // Check the settings first, since opening the data may upgrade it, and that can't be undone.
  http_config.validate(host)
  with saved_state.Store = database.open(store_options) {
    credit_old_statements()
    members.add_admin_from_env("ADMIN_NAME", "ADMIN_PASSWORD", database, role: new_admin_role)
    cores.each(config.core_count(port), _ => {
      http.serve(
        host,
        port,
        http_config,
        sign_in,
        http.coded_errors,
        add_routes,
        store: database.upkeep(),
      )
    })
  }
}
