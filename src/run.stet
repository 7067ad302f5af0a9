// One pass of the canceller over two recordings, as it's stored.
import server/attachments { File }
import server/store
import ./pcm { Header }
import ./recording { Description, Recording }
import ./report { Summary }
import ./run_settings { Settings }

// Two recordings that can be run together.
pub type Inputs { pub readonly far_end: Recording, pub readonly microphone: Recording }
  claim @far_end.header.sample_rate == @microphone.header.sample_rate

pub Inputs is store.Row

// Returns none if the sample rates differ.
pub fn Inputs.of(take far_end: Recording, take microphone: Recording) -> Inputs? {
  claim (result is not none) == (far_end.header.sample_rate == microphone.header.sample_rate)
  claim if result is some(inputs) {
    inputs.far_end == far_end and inputs.microphone == microphone
  }

  if far_end.header.sample_rate != microphone.header.sample_rate { return none }
  Inputs { far_end, microphone }
}

pub fn Inputs.holds(self, file: File) -> Bool { @far_end.file == file or @microphone.file == file }

pub data Results {
  residual: Recording,
  report: File,
  summary: Summary,
  // None only for a run that was done before echo paths were kept.
  echo_path: File? = none,
}

pub type Failure = over_quota | server_error | diverged

// A pending run holds its inputs' files, so deleting a recording can't spoil it.
pub type Progress = pending(Inputs) | done(Results) | failed(Failure)

pub type Run {
  pub readonly far_end: Description,
  pub readonly microphone: Description,
  pub readonly settings: Settings,
  pub readonly created_at: Moment,
  pub readonly progress: Progress,
  // How many of its tries were held up by its engineer's unfinished uploads.
  pub held_up_tries: Size = 0,
}
  claim if @progress is :pending(inputs) { inputs.microphone.header == @microphone.header }
  // The residual has the microphone's rate, and as many samples.
  claim if @progress is :done(results) { results.residual.header == @microphone.header }

pub Run is store.Row

pub fn Run.new(
  far_end_name: Str,
  microphone_name: Str,
  take inputs: Inputs,
  settings: Settings,
  now: Moment,
) -> Run {
  claim result.progress is :pending(held) and identical(held, inputs)
  claim identical(result.settings, settings)

  Run {
    far_end: inputs.far_end.describe(far_end_name),
    microphone: inputs.microphone.describe(microphone_name),
    settings,
    created_at: now,
    progress: :pending(inputs),
  }
}

// `header` is the one that the residual's file begins with.
pub fn Run.finish(
  edit self,
  header: Header,
  take residual: File,
  take report: File,
  take echo_path: File,
  summary: Summary,
) {
  require header == @microphone.header
  claim @progress is :done(results)
    and results.residual.header == header
    and results.residual.file == residual
    and results.report == report
    and results.echo_path == echo_path
    and results.summary == summary

  recorded =
    Recording.of(header, residual) else panic("a residual is as long as its microphone recording")
  @progress = :done(Results { residual: recorded, report, summary, echo_path })
}

pub fn Run.give_up(edit self, failure: Failure) { @progress = :failed(failure) }
