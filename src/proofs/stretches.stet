// Why the canceller may work a block at a time, and the worker a stretch at a time.
part of equations

proof fn stretch_keeps_talker(pass: Pass, from: Int, upto: Int, block: Int) {
  require pass.is_stretch(from, upto), 0 <= 256 * block < upto - from
  claim pass.stretch(from, upto).has_talker(block) == pass.has_talker(from / 256 + block)

  part = pass.stretch(from, upto)
  (a, b) = (256 * block, min(256 * block + 256, upto - from))
  prove part.played(a, b) == pass.played(from + a, from + b)
}

proof fn stretch_keeps_hangover(pass: Pass, from: Int, upto: Int, block: Int) {
  require pass.is_stretch(from, upto), 0 <= block <= (upto - from + 255) / 256
  decreases block
  claim pass.stretch(from, upto).hangover_left(block) == pass.hangover_left(from / 256 + block)

  if block > 0 {
    stretch_keeps_hangover(pass, from, upto, block - 1)
    stretch_keeps_talker(pass, from, upto, block - 1)
  }
}

proof fn stretch_keeps_flag(pass: Pass, from: Int, upto: Int, block: Int) {
  require pass.is_stretch(from, upto), 0 <= 256 * block < upto - from
  claim pass.stretch(from, upto).is_double_talk(block) == pass.is_double_talk(from / 256 + block)
  claim pass.stretch(from, upto).is_held(block) == pass.is_held(from / 256 + block)

  stretch_keeps_talker(pass, from, upto, block)
  stretch_keeps_hangover(pass, from, upto, block)
}

proof fn stretch_keeps_coefficients(pass: Pass, from: Int, upto: Int, n: Int) {
  require pass.is_stretch(from, upto), 0 <= n <= upto - from
  decreases n
  claim identical(pass.stretch(from, upto).coefficients(n), pass.coefficients(from + n))

  if n > 0 {
    stretch_keeps_coefficients(pass, from, upto, n - 1)
    stretch_keeps_flag(pass, from, upto, (n - 1) / 256)
  }
}

proof fn stretch_keeps_error(pass: Pass, from: Int, upto: Int, n: Int) {
  require pass.is_stretch(from, upto), 0 <= n < upto - from
  claim identical(pass.stretch(from, upto).error(n), pass.error(from + n))

  stretch_keeps_coefficients(pass, from, upto, n)
}

// A pass can be done a stretch at a time.
pub proof fn stretches_join(
  pass: Pass,
  residual: [i16],
  blocks: [Block],
  more_residual: [i16],
  more_blocks: [Block],
) {
  spec from = residual.size
  spec upto = residual.size + more_residual.size

  require pass.is_stretch(from, upto), pass.has_output(residual, blocks)
  require pass.stretch(from, upto).has_output(more_residual, more_blocks)

  claim pass.has_output(residual + more_residual, blocks + more_blocks)
  claim identical(pass.stretch(from, upto).coefficients(upto - from), pass.coefficients(upto))
  claim pass.stretch(from, upto).played(upto - from, upto - from) == pass.played(upto, upto)
  claim pass.stretch(from, upto).hangover_left((upto - from + 255) / 256)
    == pass.hangover_left((upto + 255) / 256)

  stretch_keeps_hangover(pass, from, upto, (upto - from + 255) / 256)
  stretch_keeps_coefficients(pass, from, upto, upto - from)
  joined = residual + more_residual
  prove every n, sample in joined { is_rounded_and_clamped(sample, pass.error(n)) } by {
    if n >= from { stretch_keeps_error(pass, from, upto, n - from) }
  }

  prove every index, block in blocks + more_blocks { pass.has_block(joined, index, block) } by {
    if index >= blocks.size { stretch_keeps_flag(pass, from, upto, index - blocks.size) }
  }
}
