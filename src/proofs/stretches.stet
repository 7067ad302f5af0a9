// Why the canceller may work a block at a time, and the worker a stretch at a time.
part of equations

proof fn stretch_keeps_flag(pass: Pass, from: Int, upto: Int, block: Int) {
  require pass.is_stretch(from, upto), 0 <= 256 * block < upto - from
  claim pass.stretch(from, upto).is_double_talk(block) == pass.is_double_talk(from / 256 + block)

  part = pass.stretch(from, upto)
  (a, b) = (256 * block, min(256 * block + 256, upto - from))
  prove part.microphone[a..b] == pass.microphone[from + a..from + b]
  prove part.played(a, b) == pass.played(from + a, from + b)
  unfold part.is_double_talk(block)
  unfold pass.is_double_talk(from / 256 + block)
}

proof fn stretch_keeps_coefficients(pass: Pass, from: Int, upto: Int, n: Int) {
  require pass.is_stretch(from, upto), 0 <= n <= upto - from
  decreases n
  claim identical(pass.stretch(from, upto).coefficients(n), pass.coefficients(from + n))

  if n > 0 {
    stretch_keeps_coefficients(pass, from, upto, n - 1)
    stretch_keeps_flag(pass, from, upto, (n - 1) / 256)
    prove pass.stretch(from, upto).played(n - 1, n) == pass.played(from + n - 1, from + n)
  }
}

proof fn stretch_keeps_error(pass: Pass, from: Int, upto: Int, n: Int) {
  require pass.is_stretch(from, upto), 0 <= n < upto - from
  claim identical(pass.stretch(from, upto).error(n), pass.error(from + n))

  stretch_keeps_coefficients(pass, from, upto, n)
  prove pass.stretch(from, upto).played(n, n + 1) == pass.played(from + n, from + n + 1)
}

// A pass can be done a stretch at a time.
pub proof fn stretches_join(
  pass: Pass,
  residual: [i16],
  blocks: [Block],
  more_residual: [i16],
  more_blocks: [Block],
) {
  spec from = residual.size
  spec upto = residual.size + more_residual.size

  require pass.is_stretch(from, upto), pass.has_output(residual, blocks)
  require pass.stretch(from, upto).has_output(more_residual, more_blocks)

  claim pass.has_output(residual + more_residual, blocks + more_blocks)
  claim identical(pass.stretch(from, upto).coefficients(upto - from), pass.coefficients(upto))
  claim pass.stretch(from, upto).played(upto - from, upto - from) == pass.played(upto, upto)

  stretch_keeps_coefficients(pass, from, upto, upto - from)
  joined = residual + more_residual
  prove every n, sample in joined { is_rounded_and_clamped(sample, pass.error(n)) } by {
    if n >= from { stretch_keeps_error(pass, from, upto, n - from) }
  }

  prove every index, block in blocks + more_blocks { pass.has_block(joined, index, block) } by {
    (a, b) = (256 * index, min(256 * index + 256, pass.microphone.size))
    if index < blocks.size {
      prove pass.has_block(residual, index, blocks[index])
      prove joined[a..b] == residual[a..b]
    } else {
      stretch_keeps_flag(pass, from, upto, index - blocks.size)
      prove pass.stretch(from, upto)
        .has_block(more_residual, index - blocks.size, more_blocks[index - blocks.size])
      prove joined[a..b] == more_residual[a - from..b - from]
      prove pass.microphone[a..b] == pass.stretch(from, upto).microphone[a - from..b - from]
    }
  }
}
