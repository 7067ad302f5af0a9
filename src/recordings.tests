import tasks
import server/scenarios { anonymous, kill, start, stored_rows }
import ./main
import ./scenes { file_of, sign_up }

with scenarios

test "an upload's reply has what its header says" {
  scenarios.run(main.main, () => {
    reply = scenes.upload(sign_up("ann"), "far", file_of([1, -2, 3], rate: 44_100))
    expect reply.status() == 201 and reply.text_at("name") == "far"
    expect reply.int_at("sample_rate") == 44_100 and reply.int_at("sample_count") == 3

    expect scenes.upload(anonymous(), "far", file_of([1])).status() == 401
  })
}

test "a file is refused unless it has a header, and the length which that says" {
  scenarios.run(main.main, () => {
    ann = sign_up("ann")
    good = file_of([1, 2, 3])
    refused: List<(List<u8>, Text)> = [
      ([], "bad_header"),
      (copy good[..11], "bad_header"),
      (concat(["RIFF", good[4..]]), "bad_header"),
      (file_of([1], rate: 0), "bad_header"),
      (copy good[..12], "wrong_length"),
      (copy good[..16], "wrong_length"),
      (copy good[..17], "wrong_length"),
      (concat([good, "x"]), "wrong_length"),
      (concat([good, "xy"]), "wrong_length"),
      (concat([good[..8], [255, 255, 255, 255], good[12..]]), "wrong_length"),
    ]

    for (bytes, code) in refused {
      reply = scenes.upload(ann, "far", bytes)
      expect reply.status() == 400 and reply.text_at("error") == code
    }

    expect stored_rows("recordings").is_empty()
    expect scenes.upload(ann, "empty", file_of([])).status() == 201
  })
}

test "a name keeps its recording, even through a crash" {
  scenarios.run(main.main, () => {
    ann = sign_up("ann")
    expect scenes.upload(ann, "far", file_of([1])).status() == 201

    kill()
    start([])
    expect scenes.upload(ann, "far", file_of([2])).status() == 409
    expect scenes.upload(ann, "far", file_of([1])).status() == 200
    expect scenes.upload(sign_up("bo"), "far", file_of([2])).status() == 201
  })
}

test "when two uploads want the same name, only one gets it" {
  scenarios.run(main.main, () => {
    ann = sign_up("ann")
    statuses = simulate(only: [], () => {
      tasks.map_index(2, i => scenes.upload(ann, "far", file_of([i16(i)])).status())
    })

    expect statuses.sorted() == [201, 409]
  })
}
