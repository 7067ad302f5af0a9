fn erle_of(microphone: [i16], residual: [i16]) -> Decibels? {
  Block.measure(microphone, residual, false, false).erle()
}

expect erle_of([300, -400], [3, 4]) == 40.00
expect erle_of([2], [1]) == 6.02
expect erle_of([5], [-5]) == 0.00
expect erle_of([1], [10]) == -20.00

test "a silent microphone has no ERLE, whatever the residual is" (residual: [i16; 2]) {
  expect erle_of([0, 0], residual) is none
}

test "a silent residual has a finite ERLE" {
  expect erle_of([1000, 0], [0, 0]) == 60.00
  expect erle_of(List.filled(256, i16(-32_768)), List.filled(256, i16(0))) == 114.39
}

test "any energies with some sound have an ERLE in range" (microphone: Energy, residual: Energy) {
  if microphone > 0 {
    expect erle(microphone, residual) is some(found) and found.abs() <= 168.58
  }
}

test "the summary adds up the energy outside double-talk" {
  quiet = Block { microphone_energy: 100, residual_energy: 9, is_double_talk: false }
  loud = Block { microphone_energy: 900, residual_energy: 1, is_double_talk: false }
  talk = Block { microphone_energy: 5000, residual_energy: 5000, is_double_talk: true }
  expect summarize([quiet, talk, loud], 7)
    == Summary { blocks: 3, double_talk_blocks: 1, erle_db: 20.00, strongest_lag: 7 }
  expect summarize([talk], none) == Summary { blocks: 1, double_talk_blocks: 1, erle_db: none }
  expect summarize([], none) == Summary { blocks: 0, double_talk_blocks: 0, erle_db: none }
}

test "the summary has room for the longest and loudest recording" {
  loudest = List.filled(256, i16(-32_768))
  blocks = List.filled((1 << 26) / 256, Block.measure(loudest, loudest, false, false))
  expect summarize(blocks, none).erle_db == 0.00
}

test "the sheet has a row for each block" {
  blocks: List<Block> = [
    Block { microphone_energy: 1000, residual_energy: 1, is_double_talk: false },
    Block { microphone_energy: 0, residual_energy: 7, is_double_talk: false },
    Block { microphone_energy: 5, residual_energy: 10, is_double_talk: true },
    Block { microphone_energy: 5, residual_energy: 10, is_double_talk: true, is_held: true },
  ]

  var sheet =
    Report { block_size: 256, blocks }.to_sheet(Header { sample_rate: 8000, sample_count: 776 })
  expect sheet.take_text().lines() == [
    "block,first_sample,sample_count,start_seconds,microphone_energy,residual_energy,erle_db,double_talk,held",
    "0,0,256,0.000000,1000,1,30.00,false,false",
    "1,256,256,0.032000,0,7,undefined,false,false",
    "2,512,256,0.064000,5,10,-3.01,true,false",
    "3,768,8,0.096000,5,10,-3.01,true,true",
  ]
}
