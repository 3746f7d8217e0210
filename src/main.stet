// A server that simulates submission and completion rings. NOTES.md lists the rules that must
// always hold, and README.md says what checks each of them.

import cores
import error
import settings
import system
import server/auth
import server/compression
import server/config
import server/http
import server/members
import server/private_rows
import server/saved_state
import server/slots
import server/work_queue
import ./access
import ./accounts
import ./compare
import ./layout
import ./pages
import ./room
import ./runs
import ./setup { Setup }
import ./simulation
import ./state { database }
import ./summary { Outcome }
import ./sweep_pages
import ./sweep_sheet
import ./sweeps
import ./trace_downloads
import ./traces
import ./workers { Simulations }

// A saved run or sweep can only be read for its owner, once they've signed in or in a change that's
// made for them. That takes this claim and the four in src/access.stet.
// - It trusts sign-in, and doesn't cover another program that opens the same data.
// - It doesn't follow a run's contents once they've been read. Nor does it hide keys, counts or
//   what's in an index, and `==` can confirm an exact guess.
claim never uses private_rows.read_as except [access.viewer_for, access.writer_for]

// A trace is only played while a place for it is held. `add_routes` rules out other ways to play
// one.
claim before traces.play(_, _, _) inside slots.try_run { true }

// A sweep is only simulated while a place for it is held.
claim before sweeps.simulate_each(_) inside slots.try_run { true }

// A new run or sweep is only simulated once the server has been found to have room for it.
claim before workers.simulate_in_turn(_) { room.is_full returned false }

// An account is only deleted by a call that asks for its password, however new the session is.
claim never uses members.remove_account except [accounts.leave]
claim before members.remove_account(_, _, _, _) inside members.delete_account { true }
claim before members.delete_account(_, _, _, _, grace) { grace == 0s }

fn add_routes(edit router: http.Router<Text>) {
  // No request runs a simulation itself, where it could hold up other members. It has to wait its
  // turn for a worker, or take one of its member's places for traces.
  claim never uses simulation.Simulation.next except [traces.each_step]
  claim never uses workers.simulate_in_turn except [runs.add, sweeps.simulate_each]

  accounts.add_routes(edit router)
  compare.add_routes(edit router)
  pages.add_routes(edit router)
  runs.add_routes(edit router)
  sweep_pages.add_routes(edit router)
  sweep_sheet.add_routes(edit router)
  sweeps.add_routes(edit router)
  trace_downloads.add_routes(edit router)
  router.health("/healthz", () => true)
}

fn sign_in(request: http.SignInRequest) -> auth.SignIn<Text> {
  members.identify_caller(request, database.members())
}

// An idempotency key and its response stay in memory for a day, even if their run is deleted.
const max_keys_per_member = 2_000

fn main() { serve(workers.simulate) }

// HOSTS lists the names that the server answers to, and DATA is the folder for its data. `simulate`
// is a parameter so that a test can make it take time.
fn serve(simulate: concurrent fn(Setup) -> Outcome? fails error.Error) {
  system.private_file_modes()  // so that this machine's other users can't read what it saves
  host = settings.host("HOST") else "127.0.0.1"
  port = settings.port("PORT") else 8080

  http_config = http.Config {
    max_body: 262_144,      // The longest script fits, even when it's indented.
    calls_per_tenant: 32,   // So one member can't fill the workers' queue.
    logged_params: ["id"],  // The log shows each write's :id, so it mustn't be a secret.
  }

  // Check the settings first, since opening the data may upgrade it, and that can't be undone.
  http_config.validate(host)
  options = saved_state.Options {
    members: members.Options { token_transport: :cookie },
    max_idempotency_keys_per_caller: max_keys_per_member,
  }

  with saved_state.Store = database.open(options),
      Simulations = work_queue.new(workers.max_waiting) {
    // Up to four cores serve requests. They share what's provided above, and each has its own
    // copy of anything that's created inside this call.
    cores.each(config.core_count(port), _ => {
      http.serve(
        host,
        port,
        http_config,
        sign_in,
        layout.show_failure,
        router => {
          add_routes(edit router)
          workers.start(edit router, simulate)
        },
        store: database.upkeep(),
        order: compression.Gzipped(),
      )
    })
  }
}
