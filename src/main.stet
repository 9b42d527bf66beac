// The maintenance notice board's settings and startup. NOTES.md lists the rules that it must keep.
import cores
import settings
import system
import server/auth
import server/config
import server/http
import server/members
import server/rules
import server/saved_state
import server/store
import ./admin
import ./announcing
import ./appointment
import ./memory
import ./notice { Notice }
import ./posting
import ./state { database, State }
import ./status

// How long the board goes on answering after a termination signal, while the load balancer notices
// that it isn't ready. That's enough for three failed probes 5 s apart, and leaves running requests
// time to finish within the 30 s that supervisors often allow. STET_LINGER overrides this.
const drain_time = 20s

// Only these routes post and withdraw, and their own claims say which notices.
claim never uses State.post except [posting.post_notice, State.put_job]
claim never uses State.withdraw except [posting.withdraw_notice, State.put_job, State.cancel_job]
claim never uses State.clear except [posting.clear_notices]
claim never uses State.put_job except [announcing.put]
claim never uses State.cancel_job except [announcing.cancel]

// An accepted notice stays until it's withdrawn, so no other code removes one.
claim before store.Table<(Text, Text), Notice>.remove(_, _) inside State.withdraw, State.clear {
  true
}

fn add_routes(edit router: http.Router<Text>) {
  admin.add_routes(edit router)
  announcing.add_routes(edit router)
  posting.add_routes(edit router)
  status.add_routes(edit router)
  router.health("/readyz", () => true)  // This answers 503 from the signal on.
  router.liveness("/livez")
}

fn sign_in(request: http.SignInRequest) -> auth.SignIn<Text> {
  members.identify_caller(request, database.members())
}

// A rollback may have dropped jobs, and so changed timelines, without changing their revisions.
fn renew_after_earlier_release() {
  if database.state().all_changed_in is not none { return }
  database.change(rules.no_caller(), (state, tx) => {
    tx.allow_when_full()
    state.mark_all_changed(tx.now)
  })
}

pub fn main() {
  system.private_file_modes()  // so that this machine's other users can't read what it saves
  host = settings.host("HOST") else "127.0.0.1"
  port = settings.port("PORT") else 8080
  page_origins = config.allowed_origins("PAGE_ORIGINS")
  http_config = http.Config {
    max_body: 65_536,
    expected_memory_per_long_call: memory.budget_for_page,
    max_connections: memory.max_connections(),
    shutdown_delay: drain_time,
    logged_params: ["component", "id"],
    only_origins: page_origins.allowed(),
  }

  // Check the settings first, since opening the data may upgrade it, and that can't be undone.
  http_config.validate(host)
  wanted_admin = appointment.read_settings()
  with saved_state.Store = database.open() {
    appointment.appoint(wanted_admin)
    renew_after_earlier_release()
    cores.each(config.core_count(port), _ => {
      http.serve(
        host,
        port,
        http_config,
        sign_in,
        http.coded_errors,
        add_routes,
        store: database.upkeep(),
      )
    })
  }
}
