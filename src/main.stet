// A filing box that lets uploads which are under way finish after closing. NOTES.md lists the rules
// that must always hold, and README.md says how each is checked.

import cores
import io
import settings
import system
import server/account
import server/auth
import server/config
import server/http
import server/members
import server/private_rows
import server/saved_state
import ./accepted_file { AcceptedFile }
import ./access { Role }
import ./accounts { SignUp }
import ./block_files { BlockFiles }
import ./deadlines
import ./downloads
import ./filing { Filing }
import ./filings
import ./invitations
import ./office
import ./openings
import ./outages
import ./privacy
import ./receipts
import ./register
import ./restores
import ./state { database, State }
import ./uploads
import ./windows

// A declaration can only be read through access.stet.
claim never uses private_rows.read_as except [access.read_declaration]

// Only `to_see` knows of the seal, so the other ways to a declaration are for its applicant's
// writes, for a file that `to_see` has let through, and for its sizes.
claim never uses access.read_declaration except [
  access.to_see,
  access.own_block,
  access.block_sizes,
]

claim never uses access.own_block except [uploads.upload, AcceptedFile.block]
claim never uses access.block_sizes except [restores.ask_for_lost_blocks, State.rules]
claim never uses access.own except [access.to_see, filings.own_standing, uploads.upload]

// A block can only be saved or recorded by the route that checks it against its declaration.
claim never uses Filing.mark_arrived except [uploads.upload]
claim never uses BlockFiles.save except [uploads.upload]

// A block is forgotten only by the step that looks for it on the disk.
claim never uses Filing.lose_blocks except [restores.ask_for_lost_blocks]

// Apart from the admin, every account is made by the function that knows who may have one.
claim never uses account.sign_up_with_rules except [accounts.add_applicant]
claim never uses accounts.add_applicant except [accounts.join]
claim never uses members.add_account except [accounts.add_applicant, members.add_admin_from_env]

// A client may be slow, so no route holds a whole block in memory.
claim never uses http.Stream.body
claim never uses io.read

// Only these remove blocks, which they do once the filing is gone.
claim never uses BlockFiles.remove except [block_files.run_removals, uploads.upload]
claim never uses block_files.remove_later except [filings.remove_filing]

fn add_routes(edit router: http.Router<Text>) {
  // So a saved block can only be read as part of an accepted file.
  claim never uses files except [
    BlockFiles.draft_and_check,
    BlockFiles.make_folder,
    BlockFiles.save,
    BlockFiles.send,
    BlockFiles.remove,
    block_files.discard,
    saved_state.Store,
  ]

  // Only startup forgets a block.
  claim never uses Filing.lose_blocks

  accounts.add_routes(edit router)
  downloads.add_routes(edit router)
  filings.add_routes(edit router)
  invitations.add_routes(edit router)
  office.add_routes(edit router)
  openings.add_routes(edit router)
  outages.add_routes(edit router)
  receipts.add_routes(edit router)
  register.add_routes(edit router)
  uploads.add_routes(edit router)
  windows.add_routes(edit router)
  router.background(() => deadlines.settle_at_closing())
  router.background(() => block_files.run_removals())
  router.health("/healthz", () => true)
}

fn sign_in(request: http.SignInRequest) -> auth.SignIn<Text> {
  members.identify_caller(request, database.members())
}

fn main() {
  claim before http.serve(_) { deadlines.note_missing_calendars returned _ }
  claim before http.serve(_) { restores.ask_for_lost_blocks returned _ }

  system.private_file_modes()  // so that this machine's other users can't read what it saves
  host = settings.host("HOST") else "127.0.0.1"
  port = settings.port("PORT") else 8080
  data_folder = settings.path("DATA") else "data"
  sign_up = SignUp.from_setting()
  http_config = http.Config {
    max_body: 65_536,
    staff_role: Role.clerk.rank,
    logged_params: ["id"],

    // An account that floods the server has to wait for its refusals, or it would fill the queue
    // that others' attempts wait in. That's still 190 MB a second in the smallest blocks.
    calls_per_tenant_per_second: 3000,
    max_refusals_per_second: 250,
  }

  // A new calendar or outage may rewrite every unfinished filing.
  store_options = saved_state.Options { max_change_bytes: system.no_limit }

  // Check the settings first, since opening the data may upgrade it, and that can't be undone.
  http_config.validate(host)
  with saved_state.Store = database.open(store_options),
      settings.Given = settings.give(BlockFiles.open(data_folder)),
      settings.Given = settings.give(sign_up) {
    members.add_admin_from_env("ADMIN_NAME", "ADMIN_PASSWORD", database, role: Role.admin.rank)
    deadlines.note_missing_calendars()
    restores.ask_for_lost_blocks()
    cores.each(config.core_count(port), _ => {
      http.serve(
        host,
        port,
        http_config,
        sign_in,
        http.coded_errors,
        add_routes,
        store: database.upkeep(),
      )
    })
  }
}
