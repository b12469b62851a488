// The folder sync server. NOTES.md lists the rules that must always hold.

import cores
import settings
import system
import server/attachments
import server/auth
import server/config
import server/http
import server/jobs
import server/members
import server/rules
import server/saved_state
import server/slots
import ./accounts
import ./devices
import ./folders
import ./history_routes
import ./joining
import ./plans
import ./privacy  // so that it's proved
import ./queries
import ./quotas { Quotas }
import ./state { database, State }
import ./transfers
import ./whole_sync  // so that it's proved

fn store_options(limits: Quotas) -> saved_state.Options {
  saved_state.Options {
    files: attachments.Options {
      // The library's quota would count history, so transfers.stet applies our own.
      max_bytes_per_owner: system.no_limit,

      // History keeps at most one file for each of its paths.
      max_files_per_owner: 2_000_000 + min(limits.history_paths, system.no_limit),
    },

    // The limits on a listing bound every change, and the largest plans need more than the default.
    max_change_bytes: system.no_limit,
  }
}

// An account is only made for a request that the policy has admitted. package.stet rules out the
// other ways that server/members has to make one.
claim before members.sign_up_by_name(_, _) inside accounts.join {
  joining.Policy.admits returned true
}

fn add_routes(edit router: http.Router<Text>) {
  accounts.add_routes(edit router)
  folders.add_routes(edit router)
  devices.add_routes(edit router)
  history_routes.add_routes(edit router)

  // Only a device's key works on these routes, and it works on no others.
  router.with(http.Options { caller_kinds: ["team_key"] }, group => {
    plans.add_routes(edit group)
    transfers.add_routes(edit group)
  })

  router.background(
    () => jobs.when_due(database, state => state.leftovers.times(it => it.due), State.sweep)
  )
  router.health("/healthz", () => true)
}

fn sign_in(request: http.SignInRequest) -> auth.SignIn<Text> {
  members.identify_caller(request, database.members())
}

// README.md lists the settings.
pub fn main() {
  system.private_file_modes()  // so that this machine's other users can't read what it saves
  host = settings.host("HOST") else "127.0.0.1"
  port = settings.port("PORT") else 8080
  policy = joining.policy_from_settings(host)
  limits = quotas.from_settings()

  http_config = http.Config {
    max_body: 65_536,
    logged_params: ["id", "device"],  // The log shows these, so they mustn't be secrets.
  }

  // Check the settings first, since opening the data may upgrade it, and that can't be undone.
  http_config.validate(host)
  with settings.Given = settings.give(policy),
      settings.Given = settings.give(limits),
      slots.Slots = slots.SlotTable.new(),
      saved_state.Store = database.open(store_options(limits)) {
    // See state/older_data.stet.
    if not database.state().is_usage_counted {
      database.change(rules.no_caller(), (state, tx) => {
        tx.allow_when_full()
        state.count_usage()
      })
    }

    // Up to four cores serve requests. They share what's provided above, and each has its own
    // copy of anything that's created inside this call.
    cores.each(config.core_count(port), _ => {
      http.serve(
        host,
        port,
        http_config,
        sign_in,
        http.coded_errors,
        add_routes,
        store: database.upkeep(),
        order: queries.QueryFirst {},
      )
    })
  }
}
