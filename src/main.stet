// A store of condition photos, which narrows down the leg of a tour on which an object was damaged.
// NOTES.md lists the rules that must always hold, and README.md says what checks each one.

import cores
import settings
import system
import server/attachments
import server/auth
import server/config
import server/http
import server/members
import server/private_rows
import server/saved_state
import server/store
import ./access
import ./accounts
import ./damages
import ./faces
import ./findings
import ./handovers
import ./invitations
import ./loans
import ./overlaps
import ./pictures
import ./state { database, store_options }
import ./verdicts

// Nobody gets an account without the code. package.stet rules out the other ways to make one.
claim before members.sign_up_by_name(request, _) inside accounts.join {
  invitations.JoinCode.require_in(_, request) returned _
}

// A loan's rows can only be read for one of its registrars. That takes this claim, those in
// access.stet and the limits in package.stet. It trusts sign-in, and doesn't follow a row once
// that's been read.
claim never uses private_rows.read_as except [access.viewer_for, access.writer_for]

// Changes take turns, so one that walked through a loan's rows would hold up everyone's. Only the
// listed reads may do that, and `Scan.finish`, which only goes on from where a read stopped. The
// rest are the library, for its own tables, and what's passed to it isn't let off.
claim never uses store.Table.all except [
  damages.begin_scan,
  damages.list,
  faces.list,
  findings.show,
  handovers.list,
  loans.list_registrars,
  pictures.list,
  verdicts.list,
  verdicts.read_reliance,
  overlaps.Scan.finish,
  accounts.add_routes,
  attachments.receive_only,
  saved_state.Database.attend,
  saved_state.Database.write,
  saved_state.Tx.withhold_stored_responses,
]

fn add_routes(edit router: http.Router<Text>) {
  accounts.add_routes(edit router)
  loans.add_routes(edit router)
  faces.add_routes(edit router)
  pictures.add_routes(edit router)
  handovers.add_routes(edit router)
  damages.add_routes(edit router)
  verdicts.add_routes(edit router)
  findings.add_routes(edit router)
  router.health("/healthz", () => true)
}

fn sign_in(request: http.SignInRequest) -> auth.SignIn<Text> {
  members.identify_caller(request, database.members())
}

pub fn main() {
  system.private_file_modes()  // so that this machine's other users can't read what it saves
  host = settings.host("HOST") else "127.0.0.1"
  port = settings.port("PORT") else 8080
  join_code = invitations.read_code()
  http_config = http.Config { max_body: 65_536 }

  // Check the settings first, since opening the data may upgrade it, and that can't be undone.
  http_config.validate(host)
  with saved_state.Store = database.open(store_options), settings.Given = settings.give(join_code) {
    cores.each(config.core_count(port), _ => {
      http.serve(
        host,
        port,
        http_config,
        sign_in,
        http.coded_errors,
        add_routes,
        store: database.upkeep(),
      )
    })
  }
}
