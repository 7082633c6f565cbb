// A volcano observatory's alert level, set by ballot. A start either creates an observatory or
// serves one.
//
// NOTES.md lists the rules that must always hold. `State.rules` in state_rules.stet checks every
// change against those about the stored data. Those about starts are kept here and in
// data_folder.stet, and the one about unrest that's dated ahead is kept in evidence_routes.stet.

import cores
import net
import settings
import system
import server/config
import server/http
import server/rules
import server/saved_state { Operator, Tx }
import ./access { Roster }
import ./ballot_routes
import ./challenge_routes
import ./data_folder
import ./evidence_routes
import ./level_routes
import ./policy { Policy }
import ./reserve
import ./setup
import ./state { database, State }

fn main() {
  // Every rule is about the stored policy, so that has to be the one in the settings.
  claim before State.adopt(_, adopted) {
    any setup.read_policy returned read { read == adopted }
  }

  // Nothing is served on a first start, or until a change has found the observatory.
  claim before http.serve {
    saved_state.Database.change returned _
      and settings.bool(name: "FIRST_START") never returned some(true)
  }

  system.private_file_modes()  // so that this machine's other users can't read what it saves
  host = settings.host("HOST") else "127.0.0.1"
  port = settings.port("PORT") else 8080
  folder = settings.path("DATA") else "data"
  is_first_start = settings.bool("FIRST_START") else false
  roster = access.read_roster()
  policy = setup.read_policy(roster.scientist_names())
  http_config = http.Config { max_body: 65_536, logged_params: ["id"] }
  http_config.validate(host)

  // Every setting is checked before the data is opened. Opening it may upgrade it, adopting the
  // policy may drop votes, and neither can be undone.
  if is_first_start {
    create_observatory(folder, policy)
  } else {
    serve_observatory(folder, policy, roster, host, port, http_config)
  }
}

fn create_observatory(folder: Path, policy: Policy) {
  store = database.open_in(folder)
  operator = store.operator()
  with saved_state.Store = take store {
    database.change(rules.no_caller(), (state, tx) => {
      claim if succeeds { state.policy == policy }
      claim if succeeds { not (old state).has_observatory() }

      if state.has_observatory() { fail data_folder.already_created(folder) }
      save_policy(edit state, edit tx, operator, policy)
    })

    database.close()
    Console.print(
      "Created an observatory in {folder}, at the level normal. To serve it, start again without FIRST_START."
    )
  }
}

fn serve_observatory(
  folder: Path,
  policy: Policy,
  roster: Roster,
  host: Host,
  port: net.Port,
  http_config: http.Config,
) {
  data_folder.check_has_store(folder)
  prepare_to_serve(host, port)

  store = database.open_in(folder)
  operator = store.operator()
  with saved_state.Store = take store {
    database.change(rules.no_caller(), (state, tx) => {
      claim if succeeds { state.policy == policy }
      claim if succeeds { (old state).has_observatory() }

      if not state.has_observatory() { fail data_folder.no_observatory(folder) }
      save_policy(edit state, edit tx, operator, policy)
    })

    cores.each(config.core_count(port), _ => {
      http.serve(
        host,
        port,
        http_config,
        request => roster.sign_in(request),
        http.coded_errors,
        add_routes,
        store: database.upkeep(),
      )
    })
  }
}

// Takes the port, and tries the settings that would otherwise be refused only as serving begins.
fn prepare_to_serve(host: Host, port: net.Port) {
  _ = cores.count()  // The runtime checks STET_CORES when it's first asked.

  // Port 0 can't be reserved, so this listens for a moment to try the host.
  if port == 0 { _ = net.listen(host, port) } else { config.reserve_port(host, port) }
}

fn save_policy(edit state: State, edit tx: Tx, operator: Operator, policy: Policy) {
  reserve.allow_start(edit tx)
  access.act_as_operator(edit tx, operator)
  state.adopt(policy)
}

fn add_routes(edit router: http.Router<Text>) {
  // Only the operator may change the policy (state_rules.stet), and no route can pose as them.
  claim never uses saved_state.Tx.act_for

  // The store's rules would let any of a scientist's requests vote or withdraw in their name.
  claim never uses State.vote_on_ballot except [ballot_routes.vote]
  claim never uses State.withdraw_ballot except [ballot_routes.withdraw]
  claim never uses State.open_ballot except [ballot_routes.create]
  claim never uses State.file_evidence except [evidence_routes.file]
  claim never uses State.open_challenge except [challenge_routes.create]
  claim never uses State.vote_on_challenge except [challenge_routes.vote]
  claim never uses State.withdraw_challenge except [challenge_routes.withdraw]

  ballot_routes.add_routes(edit router)
  challenge_routes.add_routes(edit router)
  evidence_routes.add_routes(edit router)
  level_routes.add_routes(edit router)
  router.health("/healthz", () => true)
}
