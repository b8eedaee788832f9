// The route that sends an accepted file, joined from its blocks.
import settings
import server/http { MaybeStaff, Request }
import server/verbs { Verbs }
import ./accepted_file { AcceptedFile }
import ./access
import ./block_files { BlockFiles }
import ./declaration { Declaration }
import ./state { database }
import ./transfers

pub fn add_routes(edit router: http.Router<Text>) {
  router.stream("GET /filings/:id/files/:file", download)
}

fn download(caller: MaybeStaff<Text>, edit out: http.Stream, request: Request, id: Str, file: Int) {
  // It lasts as long as its client likes, so it holds no declaration and no list of blocks.
  claim never uses access.to_see_whole
  claim never uses Declaration.blocks_of

  accepted = AcceptedFile.find(database.state(), caller, id, file)

  // An accepted file never changes, so a download that breaks off can resume with a Range.
  (size, block_size) = (accepted.size, accepted.block_size)
  version = http.Version { tag: "{id}-{file}", size }
  range: (Int, Int)? = match request.check_preconditions(version) {
    :full => none
    :partial(first, upto) => (first, upto)
    other => return out.send(other.empty_response(version))
  }

  (first, upto) = range else (0, size)
  head =
    http.download(accepted.name, []).header("etag", version.etag()).header("accept-ranges", "bytes")
  transfers.run(caller.caller.id, () => out.send_with(head, to => {
    if range is none { to.set_length(size) } else { to.set_range(first, upto, size) }
    for index in first / block_size..upto.ceil_div(block_size) {
      offset = index * block_size
      (from, until) = (max(first - offset, 0), min(upto - offset, block_size))
      settings.Given<BlockFiles>.get().send(accepted, index, from, until, chunk => to.add(chunk))
    }
  }))
}
