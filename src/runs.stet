// The routes for each engineer's runs.
import bytes
import csv
import error
import json { Json }
import server/attachments
import server/http { Accepted, Reply, Request, Response, SignedIn }
import server/jobs { Queue }
import server/private_rows { Private }
import server/sheets
import server/verbs { Verbs }
import ./access { Viewer }
import ./echo_path { EchoPath }
import ./paging { PageQuery }
import ./pcm
import ./recordings { RecordingView }
import ./report { Report, Summary }
import ./run { Failure, Inputs, Results, Run }
import ./run_settings {
  Delay, FilterLength, Hangover, Leakage, NoiseFloor, Regularization, Settings, StepSize, Threshold,
}
import ./state { database, RecordingName, RunKey, RunQueue, State }
import ./stored_files

pub fn add_routes(edit router: http.Router<Text>) {
  router.write("POST /runs", create)
  router.read("GET /runs", list)
  router.read("GET /runs/:id", show)
  router.stream("GET /runs/:id/residual", download_residual)
  router.read("GET /runs/:id/blocks.csv", download_report)
  router.read("GET /runs/:id/echo_path.csv", download_echo_path)
  router.write("DELETE /runs/:id", delete)
}

type Status = pending | done | failed

data RunView {
  id: Text,
  status: Status,
  created_at: Moment,
  far_end: RecordingView,
  microphone: RecordingView,
  settings: Settings,
  summary: Summary? = none,
  failure: Failure? = none,
}

RunView is Json { writes_null = true }

fn view(id: Str, shown: Run) -> RunView {
  base = RunView {
    id,
    status: :pending,
    created_at: shown.created_at,
    far_end: recordings.view(shown.far_end),
    microphone: recordings.view(shown.microphone),
    settings: shown.settings,
  }

  match shown.progress {
    :pending(_) => base
    :done(results) => RunView { ..base, status: :done, summary: results.summary }
    :failed(failure) => RunView { ..base, status: :failed, failure }
  }
}

// An optional setting is none if it was left out. A `format.Flat<Settings>` would be shorter, but
// of several faults in a request, it doesn't report the first.
data NewRun {
  far_end: RecordingName,
  microphone: RecordingName,
  filter_length: FilterLength,
  step_size: StepSize,
  double_talk_threshold: Threshold,
  regularization: Regularization?,
  noise_floor: NoiseFloor?,
  hangover_blocks: Hangover?,
  delay: Delay?,
  leakage: Leakage?,
}

NewRun is Json { null_is_none = false }

fn NewRun.settings(self) -> Settings {
  // A new field won't compile until it's listed here, and then gets a warning until it's used.
  NewRun {
    far_end: _,
    microphone: _,
    filter_length,
    step_size,
    double_talk_threshold,
    regularization,
    noise_floor,
    hangover_blocks,
    delay,
    leakage,
  } = self

  var settings = Settings { filter_length, step_size, double_talk_threshold }
  if regularization is some(given) { settings.regularization = given }
  if noise_floor is some(given) { settings.noise_floor = given }
  if hangover_blocks is some(given) { settings.hangover_blocks = given }
  if delay is some(given) { settings.delay = given }
  if leakage is some(given) { settings.leakage = given }
  settings
}

fn create(caller: SignedIn<Text>, request: Request, new: NewRun) -> Response {
  database.write(request, caller, (state, tx) => {
    // A run's job is saved in the same change as the run, so a crash can't part them.
    claim if succeeds { Queue.add.calls.size == 1 }

    viewer = access.writer_for(tx)
    inputs = find_inputs(state, viewer, new.far_end, new.microphone)
    id = tx.new_id()
    created = Run(new.far_end, new.microphone, inputs, new.settings(), tx.now)
    state.runs.insert(viewer.key(id), Private(tx.user_id, created))
    RunQueue {}.add(edit tx, viewer.owner(), RunKey { owner: viewer.owner(), id })
    Accepted(view(id, created)).respond()
  })
}

pub fn find_inputs(
  state: State,
  viewer: Viewer,
  far_end_name: Str,
  microphone_name: Str,
) -> Inputs {
  // Two of the viewer's recordings are accepted if, and only if, their rates agree.
  claim succeeds
    == (viewer.recording(state, far_end_name) is some(far_end)
      and viewer.recording(state, microphone_name) is some(microphone)
      and far_end.header.sample_rate == microphone.header.sample_rate)
  claim if succeeds {
    viewer.recording(state, far_end_name) == result.far_end
      and viewer.recording(state, microphone_name) == result.microphone
  }

  far_end = error.check_field("far_end", viewer.recording(state, far_end_name), unknown_name)
  microphone =
    error.check_field("microphone", viewer.recording(state, microphone_name), unknown_name)
  Inputs.of(far_end, microphone) else fail error.bad_request(
    "The two recordings have different sample rates.",
    code: "rate_mismatch",
  )
}

const unknown_name: Literal = "isn't one of your recordings"

data RunPage { runs: List<RunView>, next: Text? }
RunPage is Json { writes_null = true }

// The newest come first.
fn list(caller: SignedIn<Text>, request: Request, wanted: PageQuery) -> RunPage {
  database.read(request, state => {
    viewer = access.viewer_for(caller)
    rows = state.runs.all().under(viewer.owner()).reversed()
    page =
      rows.page(wanted.from, wanted.limit, ((_, id), stored) => view(id, try viewer.open(stored)))
    RunPage { runs: page.items, next: page.next }
  })
}

pub fn find(state: State, viewer: Viewer, id: Str) -> Run { error.found(viewer.run(state, id)) }

fn show(caller: SignedIn<Text>, id: Str) -> RunView {
  view(id, find(database.state(), access.viewer_for(caller), id))
}

fn results_of(found: Run) -> Results {
  :done(results) = found.progress else fail error.conflict("The run isn't done.", code: "not_done")
  results
}

fn download_residual(caller: SignedIn<Text>, edit out: http.Stream, id: Str, request: Request) {
  found = find(database.state(), access.viewer_for(caller), id)
  file = results_of(found).residual.file
  name = "{found.microphone.name}-residual-{id}.ecb"
  attachments.send(request, database.upload_folder(), file, pcm.media_type, name, edit out)
}

fn download_report(caller: SignedIn<Text>, id: Str, request: Request) -> Response {
  found = find(database.state(), access.viewer_for(caller), id)
  file = results_of(found).report
  sheet = read_sheet<Report>(request, file, saved => saved.to_sheet(found.microphone.header))
  sheets.download("{found.microphone.name}-blocks-{id}.csv", sheet)
}

fn download_echo_path(caller: SignedIn<Text>, id: Str, request: Request) -> Response {
  found = find(database.state(), access.viewer_for(caller), id)
  file = results_of(found).echo_path
    else fail error.conflict("The run was done before echo paths were kept.", code: "no_echo_path")
  sheet = read_sheet<EchoPath>(request, file, EchoPath.to_sheet)
  sheets.download("{found.microphone.name}-echo-path-{id}.csv", sheet)
}

// Reads the result that the worker saved in this file, and makes a sheet of it.
fn read_sheet<T: bytes.Bytes<bytes.Anywhere> + Owned>(
  request: Request,
  file: attachments.File,
  to_sheet: pure fn(T) -> csv.Writer,
) -> csv.Writer {
  contents = stored_files.read(file, 0, file.blob.size)
  request.compute(() => {
    to_sheet(bytes.try_decode<T>(contents) else fail error.other("a stored result is damaged"))
  })
}

fn delete(caller: SignedIn<Text>, request: Request, id: Str) -> Response {
  database.write(request, caller, (state, tx) => {
    viewer = access.writer_for(tx)
    _ = find(state, viewer, id)
    state.runs.remove(viewer.key(id))
    http.empty(204)
  })
}
