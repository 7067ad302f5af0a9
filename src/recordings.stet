// The routes for each engineer's recordings.
import error
import json { Json }
import server/attachments { File }
import server/http { Request, Response, SignedIn }
import server/private_rows { Private }
import server/rules
import server/saved_state { Tx }
import server/verbs { Verbs }
import ./access { Viewer }
import ./paging { PageQuery }
import ./pcm
import ./recording { Description, Listing, Recording }
import ./state { database, RecordingName, State }
import ./stored_files
import ./unfinished { Uploaders }
import ./upload_body { UploadBody }

pub fn add_routes(edit router: http.Router<Text>) {
  router.with(http.Options { max_body: recording.max_file_size, stream_body: true }, group => {
    group.write_stream("PUT /recordings/:name", upload)
  })

  router.read("GET /recordings", list)
  router.stream("GET /recordings/:name", download)
  router.write("DELETE /recordings/:name", delete)
}

pub data RecordingView is Json { name: Text, sample_rate: Int, sample_count: Int, sha256: Text }

pub fn view(shown: Description) -> RecordingView {
  pcm.Header { sample_rate, sample_count } = shown.header
  RecordingView { name: shown.name, sample_rate, sample_count, sha256: shown.sha256 }
}

fn upload(caller: SignedIn<Text>, edit out: http.Stream, name: Str, request: Request) {
  // With UploadBody's claims, these say that the header that's stored beside the file is the file's
  // first twelve bytes.
  claim before Recording.of(header, _) {
    any UploadBody.begin returned begun { begun.header == header }
  }

  claim UploadBody.begin.calls.size <= 1
  claim never uses http.Stream.next_chunk except [UploadBody.begin, UploadBody.next]

  // As the parameter's type, RecordingName would give 404.
  _ = error.check_field("name", RecordingName.of(name), "must have 1 to 200 bytes")

  _under_way = Uploaders.add(caller.id)
  var body = UploadBody.begin(edit out, request)
  header = body.header
  response = body.store(
    caller,
    edit out,
    request,
    // The stored copy is checked as late as it can be, since the body may take hours.
    once_arrived: () => check_stored_copy(caller, name, header),
    save: (state, tx, file) => save(edit state, tx, name, header, file),
  )

  out.send(response)
}

// Reads back the recording that an upload may be repeating, and tells `save` whether to replace it.
// That goes through the row, because a change can't read files, or share a variable with the
// closure that reads the body.
fn check_stored_copy(caller: SignedIn<Text>, name: Str, header: pcm.Header) {
  checked = access.viewer_for(caller).listing(database.state(), name) else return
  if checked.recording.header != header { return }

  should_replace = not stored_files.is_sound(checked.recording.file)
  if should_replace == checked.should_replace { return }

  database.change(rules.caller(caller), (state, tx) => {
    viewer = access.writer_for(tx)
    if viewer.recording(state, name) != checked.recording { return }
    state.recordings.put(
      viewer.key(name),
      Private(tx.user_id, Listing { ..checked, should_replace }),
    )
  })
}

// Sending the same file again is safe. It replaces only a damaged copy, because a pending run keeps
// the old one, and then both count against the quota.
fn save(edit state: State, tx: Tx, name: Str, header: pcm.Header, file: File) -> Response {
  uploaded = Recording.of(header, file) else fail error.bad_request(
    "The header's sample count doesn't match the file's length.",
    code: "wrong_length",
  )

  viewer = access.writer_for(tx)
  repeated = find_repeated(state, viewer, name, file.sha256)
  if repeated is none or repeated?.should_replace == true {
    state.recordings.put(viewer.key(name), Private(tx.user_id, Listing { recording: uploaded }))
  }

  http.json_of(if repeated is none { 201 } else { 200 }, view(uploaded.describe(name)))
}

// The viewer's row for this file by this name, or none if the name is free. Fails if they have
// another file by that name.
pub fn find_repeated(state: State, viewer: Viewer, name: Str, sha256: Str) -> Listing? {
  existing = try viewer.listing(state, name)
  if existing.recording.file.sha256 != sha256 {
    fail error.conflict("You have another recording by that name.", code: "name_in_use")
  }

  existing
}

data RecordingPage { recordings: List<RecordingView>, next: Text? }
RecordingPage is Json { writes_null = true }

fn list(caller: SignedIn<Text>, request: Request, wanted: PageQuery) -> RecordingPage {
  database.read(request, state => {
    viewer = access.viewer_for(caller)
    rows = state.recordings.all().under(viewer.owner())
    page = rows.page(wanted.from, wanted.limit, ((_, name), stored) => {
      view((try viewer.open(stored)).recording.describe(name))
    })

    RecordingPage { recordings: page.items, next: page.next }
  })
}

pub fn find(state: State, viewer: Viewer, name: Str) -> Recording {
  error.found(viewer.recording(state, name))
}

fn download(caller: SignedIn<Text>, edit out: http.Stream, name: RecordingName, request: Request) {
  found = find(database.state(), access.viewer_for(caller), name)
  attachments.send(request, database.upload_folder(), found.file, pcm.media_type, name, edit out)
}

fn delete(caller: SignedIn<Text>, request: Request, name: RecordingName) -> Response {
  database.write(request, caller, (state, tx) => {
    viewer = access.writer_for(tx)
    _ = find(state, viewer, name)
    state.recordings.remove(viewer.key(name))
    http.empty(204)
  })
}
