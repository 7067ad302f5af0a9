// Runs the canceller over a run's two recordings, a stretch at a time, and proves that what comes
// out is what src/equations.stet gives for the whole of them.
import bytes
import cores
import error
import ./canceller { Canceller, Output }
import ./echo_path { EchoPath }
import ./equations { Pass }
import ./pcm { samples_in }
import ./recording { Recording }
import ./report { Block, Report }
import ./run { Inputs }
import ./run_settings { Settings }
import ./stored_files

// How many samples are read and processed at a time. With the longest filter it's about a second of
// work.
const stretch_size = 256 * canceller.block_size

pub data Outcome { residual_file: List<u8>, blocks: List<Block>, echo_path: EchoPath }

pub fn Outcome.report_file(self) -> List<u8> {
  bytes.encode(Report { block_size: canceller.block_size, blocks: @blocks })
}

pub fn Outcome.echo_path_file(self) -> List<u8> { bytes.encode(@echo_path) }

// How much of the quota its three files take.
pub fn Outcome.stored_size(self) -> Size {
  @residual_file.size + @report_file().size + @echo_path_file().size
}

// What a run's two recordings hold.
spec data Contents { far_end: List<u8>, microphone: List<u8> }

// Whether everything that has been read of the inputs agrees with these contents.
spec fn Contents.were_read(self, inputs: Inputs) -> Bool {
  stored_files.holds(inputs.far_end.file, @far_end)
    and stored_files.holds(inputs.microphone.file, @microphone)
}

// The work that they call for, on the microphone's first `count` samples. Its sample n goes with
// the far end's sample n - D.
spec fn Contents.pass(self, settings: Settings, count: Size) -> Pass {
  Settings { filter_length, delay, .. } = settings
  window = samples_in(@far_end, 1 - filter_length - delay, count - delay)
  Pass.whole(settings, window, samples_in(@microphone, 0, count))
}

// Stops early, and returns none, once `is_deleted` is true.
pub fn cancel_echo(inputs: Inputs, settings: Settings, is_deleted: fn() -> Bool) -> Outcome? {
  spec count = inputs.microphone.header.sample_count
  claim if succeeds and result is some(outcome) {
    outcome.residual_file.size == inputs.microphone.file.blob.size
  }

  claim if succeeds and result is some(outcome) {
    pcm.has_header(outcome.residual_file, inputs.microphone.header)
  }

  // The samples in the residual's file, and the report's blocks, are what the equations give.
  claim if succeeds and result is some(outcome) {
    every contents: Contents {
      if contents.were_read(inputs) {
        contents.pass(settings, count)
          .has_output(samples_in(outcome.residual_file, 0, count), outcome.blocks)
      }
    }
  }

  // The echo path is the filter that made those, as it stood after the last sample.
  claim if succeeds and result is some(outcome) {
    outcome.echo_path.delay == settings.delay and every contents: Contents {
      if contents.were_read(inputs) {
        outcome.echo_path.shows(contents.pass(settings, count).coefficients(count))
      }
    }
  }

  header = inputs.microphone.header
  prove inputs.microphone.file.blob.size == 12 + 2 * count
  delay = settings.delay
  history = read_samples(inputs.far_end, 1 - settings.filter_length - delay, -delay)
  var filter = Canceller(settings, history)
  var residual_file = header.to_bytes()
  var blocks = List<Block>()
  residual_file.reserve(header.file_size())

  var from = 0
  while from < header.sample_count {
    invariant 0 <= from <= header.sample_count and residual_file.size == 12 + 2 * from
    invariant from % 256 == 0 or from == count
    invariant pcm.has_header(residual_file, header)
    invariant every contents: Contents {
      if contents.were_read(inputs) {
        is_under_way(contents.pass(settings, count), filter, residual_file, blocks, from)
      }
    }

    if is_deleted() { return none }

    upto = min(from + stretch_size, header.sample_count)
    far_end = read_samples(inputs.far_end, from - delay, upto - delay)
    microphone = read_samples(inputs.microphone, from, upto)

    spec (filter_before, file_before) = (filter, residual_file)
    output = process_in_background(edit filter, far_end, microphone)
    pcm.append_samples(edit residual_file, output.residual)
    prove every contents: Contents {
      if contents.were_read(inputs) {
        is_under_way(
          contents.pass(settings, count),
          filter,
          residual_file,
          blocks + output.blocks,
          upto,
        )
      }
    } by {
      pass = contents.pass(settings, count)
      prove is_under_way(pass, filter_before, file_before, blocks, from)
      prove far_end == samples_in(contents.far_end, from - delay, upto - delay)
      prove microphone == samples_in(contents.microphone, from, upto)
      prove pass.played(from, from) + far_end == pass.played(from, upto)
      prove microphone == pass.microphone[from..upto]
      prove identical(filter_before.pass_over(far_end, microphone), pass.stretch(from, upto))
      prove samples_in(residual_file, 0, upto) == samples_in(file_before, 0, from) + output.residual
      equations.stretches_join(
        pass,
        samples_in(file_before, 0, from),
        blocks,
        output.residual,
        output.blocks,
      )
    }

    blocks.extend(output.blocks)
    from = upto
  }

  Outcome { residual_file, blocks, echo_path: EchoPath.of(filter.coefficients, delay) }
}

// `Canceller.process`, on another thread.
fn process_in_background(edit filter: Canceller, far_end: [i16], microphone: [i16]) -> Output {
  require far_end.size == microphone.size
  spec pass = (old filter).pass_over(far_end, microphone)
  claim if succeeds { result.residual.size == microphone.size }
  claim if succeeds { pass.has_output(result.residual, result.blocks) }
  claim if succeeds { filter.has_reached(pass, microphone.size) }

  // Work on another thread can't edit our variables, so it returns a new filter.
  (next, output) = cores.compute(() => {
    var working = copy filter
    processed = working.process(far_end, microphone)
    (working, processed)
  }) else fail error.unavailable("the run was interrupted")

  filter = next
  output
}

// Whether these are the filter and the results of `pass` after `done` samples.
spec fn is_under_way(
  pass: Pass,
  filter: Canceller,
  residual_file: [u8],
  blocks: [Block],
  done: Int,
) -> Bool {
  filter.has_reached(pass, done) and pass.has_output(samples_in(residual_file, 0, done), blocks)
}

// A recording is silent before its start and after its end.
fn read_samples(source: Recording, from: Int, upto: Int) -> List<i16> {
  require from <= upto
  claim if succeeds { result.size == upto - from }
  claim if succeeds {
    every contents: List<u8> {
      if stored_files.holds(source.file, contents) { result == samples_in(contents, from, upto) }
    }
  }

  var samples = List.filled(upto - from, i16(0))
  (start, end) = (max(from, 0), min(upto, source.header.sample_count))
  if start < end {
    stored = stored_files.read(source.file, pcm.offset_of(start), pcm.sample_size * (end - start))
    samples[start - from..end - from].copy_from(pcm.read_samples(stored))
  }

  samples
}
