// The route that takes a block. It's checked against the declaration, then saved on the disk, and
// then recorded in the store. The names here keep to those three words.
import error
import settings
import server/http { Request, SignedIn }
import server/rules
import server/saved_state
import server/verbs { Verbs }
import ./access
import ./attempts
import ./block_files { BlockFiles, CheckedDraft }
import ./deadlines
import ./declaration { Block, Declaration, Verified, max_block_bytes }
import ./filing { Filing, TooLate }
import ./riyadh { Instant }
import ./state { database, State }
import ./transfers
import ./views { Summary }

pub fn add_routes(edit router: http.Router<Text>) {
  // With `:finish`, an attempt counts even if it breaks off before a busy server gets to it. Only
  // slow/busy_closing.py can show that, and the gate doesn't run it.
  claim before http.Router.with(_, options, _) {
    options.slow is some(:finish) and not options.cancel_on_disconnect
  }

  // Only the filing's deadline limits how long a block may take.
  claim before http.Router.with(_, options, _) {
    options.time_limit is none and options.body_timeout is none
  }

  router.with(
    http.Options { max_body: max_block_bytes, stream_body: true, slow: :finish },
    group => {
      group.write_stream("PUT /filings/:id/files/:file/blocks/:index", upload)
    },
  )
}

fn too_late() -> error.Error {
  error.conflict("this filing's deadline has passed", code: "too_late")
}

fn upload(
  caller: SignedIn<Text>,
  edit out: http.Stream,
  request: Request,
  id: Str,
  file: Int,
  index: Int,
) {
  // A block is never recorded until it's safely on the disk.
  claim before record_block(_, filing_id, recorded, _) {
    BlockFiles.make_folder(_, filing_id) returned _
      and any BlockFiles.save(_, saved_id, saved) returned _ {
        saved_id == filing_id and saved.verified == recorded
      }
  }

  // What's saved and recorded was checked against this filing's declaration for this place.
  claim before BlockFiles.save(_, filing_id, saved) {
    filing_id == id and any access.own_block(_, _, own_id, own_file, own_index) returned declared {
      own_id == id and own_file == file and own_index == index and declared == saved.verified.block
    }
  }

  claim never uses Filing.mark_arrived except [record_block]

  // An attempt that puts the upload under way goes to the store before any of the body is read, and
  // before it can be refused for want of a slot.
  claim before http.Stream.next_chunk(_) {
    attempts.record(_, id, _) called or Filing.is_started_by returned false
  }

  claim before transfers.run(_) {
    attempts.record(_, id, _) called or Filing.is_started_by returned false
  }

  // A busy server may refuse a long read, so nothing here is one, or copies all of a declaration.
  claim never uses saved_state.read
  claim never uses access.to_see
  claim never uses Declaration.blocks_of except [State.rules]

  began_at = Clock.now().seconds()
  (block, is_start) = look_up(caller, id, file, index, began_at)

  // The attempt comes first, because the body may break off or outlast the server.
  unrecorded = if is_start { attempts.try_to_record(caller, id, began_at) } else { none }
  summary = transfers.run(caller.id, () => {
    draft = check_body(edit out, request, block)
    attempts.retry(unrecorded)  // The block may need the time that it earns.
    save_then_record(caller, id, draft, began_at)
  }) catch e {
    attempts.retry(unrecorded)  // It counts even if the block broke off or was refused.
    fail e
  }

  out.send(http.json_of(200, summary))
}

// Returns the block that was declared for that place, and whether an attempt at it which began then
// is what puts the upload under way.
fn look_up(
  caller: SignedIn<Text>,
  id: Str,
  file: Int,
  index: Int,
  began_at: Instant,
) -> (Block, Bool) {
  database.state().read(state => {
    filing = access.own(state, caller.id, id)
    declared = error.found(access.own_block(state, caller.id, id, file, index))

    // This only spares the client from sending the body. `record_block` decides.
    if filing.status(began_at) is :late and not filing.has_block(declared.number) {
      fail too_late()
    }

    (declared, filing.is_started_by(began_at))
  })
}

// Reads the body into a draft on the disk, and fails unless it's that block.
fn check_body(edit out: http.Stream, request: Request, block: Block) -> CheckedDraft {
  claim if succeeds { result.verified.block == block }

  settings.Given<BlockFiles>.get().draft_and_check(block, () => out.next_chunk(request))
    else fail error.new(422, "this block isn't the one that was declared", code: "mismatch")
}

// Saves the draft as one of the filing's blocks on the disk, and then records that in the store.
fn save_then_record(
  caller: SignedIn<Text>,
  id: Str,
  take draft: CheckedDraft,
  began_at: Instant,
) -> Summary {
  blocks = settings.Given<BlockFiles>.get()
  {
    // If the filing is still there once it has a folder, any withdrawal will remove the block too.
    blocks.make_folder(id)
    if not database.state().filings.has(id) { fail error.not_found() }

    blocks.save(id, draft)
    record_block(caller, id, draft.verified, began_at)
  } catch e {
    if database.state().filings.has(id) { fail e }

    // The filing was withdrawn meanwhile, and its folder may have been made again.
    blocks.remove(id)
    fail error.not_found()
  }
}

// A block can be sent any number of times, so this needs no idempotency key.
fn record_block(caller: SignedIn<Text>, id: Str, verified: Verified, began_at: Instant) -> Summary {
  claim before mark_block_arrived(_, _, filing_id, marked, _, _) {
    filing_id == id and marked.block == verified.block
  }

  claim never uses Filing.mark_arrived except [mark_block_arrived]

  database.change(rules.caller(caller), (state, tx) => {
    mark_block_arrived(edit state, tx.user_id, id, verified, began_at, tx.now.seconds())
  })
}

// The change that `record_block` makes to the store.
fn mark_block_arrived(
  edit state: State,
  applicant: Str,
  id: Str,
  verified: Verified,
  began_at: Instant,
  now: Instant,
) -> Summary {
  // It marks that block of that filing as arrived, and no other.
  claim if succeeds {
    state.filings.differs_only_at((old state).filings, id)
      and (old state).filings.row(id) is some(earlier)
      and state.filings.row(id) is some(later)
      and later.outstanding == earlier.outstanding.with_item_at(verified.block.number, 0)
  }

  var filing = access.own(state, applicant, id)
  if state.is_opened(filing.window) and not filing.has_block(verified.block.number) {
    fail too_late()
  }

  deadlines.settle(state, edit filing, now)
  title = state.window_of(filing).title
  filing.mark_arrived(verified, title, began_at, now) catch TooLate(_) { fail too_late() }
  state.filings.put(id, filing)
  views.summary(id, filing, now)
}
