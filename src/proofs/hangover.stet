// What counting the hangover down amounts to, in the words of README.md.
part of equations

// After a detection, at least what remains of its H blocks is still to be held.
proof fn hangover_lasts(pass: Pass, detected: Int, block: Int) {
  require 0 <= detected < block, 256 * block < pass.microphone.size, pass.has_talker(detected)
  decreases block
  claim pass.hangover_left(block) >= detected + pass.settings.hangover_blocks + 1 - block

  if block > detected + 1 { hangover_lasts(pass, detected, block - 1) }
}

// With no detection from the block `quiet` on, no more than that is.
proof fn hangover_runs_out(pass: Pass, quiet: Int, block: Int) {
  require pass.initial_hangover == 0, quiet <= block, 0 <= 256 * block < pass.microphone.size
  require every earlier in max(quiet, 0)..block { not pass.has_talker(earlier) }
  decreases block
  claim pass.hangover_left(block) <= max(quiet + pass.settings.hangover_blocks - block, 0)

  if block > 0 { hangover_runs_out(pass, min(quiet, block - 1), block - 1) }
}

// In a whole run, a block is flagged exactly when a talker is detected in it or in the H before it.
pub proof fn flag_follows_a_talker(pass: Pass, block: Int) {
  spec first = block - pass.settings.hangover_blocks

  require pass.initial_hangover == 0, 0 <= 256 * block < pass.microphone.size

  claim every detected in max(first, 0)..=block {
    if pass.has_talker(detected) { pass.is_double_talk(block) }
  } by {
    if detected < block { hangover_lasts(pass, detected, block) }
  }

  claim if every recent in max(first, 0)..=block { not pass.has_talker(recent) } {
    not pass.is_double_talk(block)
  } by {
    hangover_runs_out(pass, first, block)
  }
}

// The coefficients never change in a block where a talker is detected, nor in the H blocks after.
pub proof fn talker_freezes_the_filter(pass: Pass, detected: Int, n: Int) {
  require 0 <= 256 * detected < pass.microphone.size, pass.has_talker(detected)
  require 256 * detected <= n <= pass.microphone.size
  require n <= 256 * (detected + 1 + pass.settings.hangover_blocks)
  decreases n
  claim identical(pass.coefficients(n), pass.coefficients(256 * detected))

  if n > 256 * detected {
    block = (n - 1) / 256
    if block > detected { hangover_lasts(pass, detected, block) }
    talker_freezes_the_filter(pass, detected, n - 1)
  }
}
