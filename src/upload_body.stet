// A recording that's still arriving, whose header has been read.
import error
import streams
import server/attachments { File }
import server/http { Request, Response, SignedIn }
import server/rules
import server/saved_state
import ./pcm { Header }
import ./recording
import ./state { database, State }

// `attachments.receive` would store the body without showing us its header, so this reads that
// first, and then passes the whole body on.
pub unique type UploadBody {
  pub readonly header: Header,
  body: streams.Buffer,
  // All that `next` has returned, which is what gets stored.
  pub readonly passed_on: ProofOnly<List<u8>> = proof_only([]),
}
  claim pcm.has_header(@passed_on + @body.buffered(), @header)

// Fails with 400 unless the body begins with a header.
pub fn UploadBody.begin(edit out: http.Stream, request: Request) -> UploadBody {
  claim if succeeds { result.passed_on == [] }

  var body = streams.Buffer.new()
  _ = body.fill(pcm.header_size, () => out.next_chunk(request))
  header = pcm.read_header(body.buffered()) else fail error.bad_request(
    "A recording begins with ECB1, a sample rate above 0 and a sample count.",
    code: "bad_header",
  )

  UploadBody { header, body }
}

// Writes the whole body to a new file of the caller's, and calls `once_arrived` after its last
// byte. Then `save` runs as a change, and the file is kept only if that puts it in a row.
pub fn UploadBody.store(
  edit self,
  caller: SignedIn<Text>,
  edit out: http.Stream,
  request: Request,
  once_arrived: fn() fails error.Error,
  save: saved_state.EditWith<State, File, Response>,
) -> Response {
  attachments.create(
    rules.caller(caller),
    caller.id,
    database.upload_folder(),
    recording.max_file_size,
    () => {
      claim if succeeds { @passed_on == old @passed_on + (result else []) }

      chunk = @next(edit out, request)
      if chunk is none { once_arrived() }
      chunk
    },
    database,
    save,
  )
}

// Returns the next part of the file, or none after the last.
fn UploadBody.next(edit self, edit out: http.Stream, request: Request) -> List<u8>? {
  claim @header == old @header
  claim if succeeds { @passed_on == old @passed_on + (result else []) }
  claim if succeeds { pcm.has_header(@passed_on, @header) }

  chunk = @body.next(() => out.next_chunk(request))
  @passed_on = proof_only(@passed_on + (chunk else []))
  chunk
}
