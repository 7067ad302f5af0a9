import tasks
import server/scenarios { anonymous, close, kill, start, stored_rows, wait, write_bytes }
import ./main
import ./scenes { begin_upload, file_of, has_status, sign_up }

with scenarios

test "an upload's reply has what its header says" {
  scenarios.run(main.main, () => {
    reply = scenes.upload(sign_up("ann"), "far", file_of([1, -2, 3], rate: 44_100))
    expect reply.status() == 201 and reply.text_at("name") == "far"
    expect reply.int_at("sample_rate") == 44_100 and reply.int_at("sample_count") == 3

    expect scenes.upload(anonymous(), "far", file_of([1])).status() == 401
  })
}

test "a file is refused unless it has a header, and the length which that says" {
  scenarios.run(main.main, () => {
    ann = sign_up("ann")
    good = file_of([1, 2, 3])
    refused: List<(List<u8>, Text)> = [
      ([], "bad_header"),
      (copy good[..11], "bad_header"),
      (concat(["RIFF", good[4..]]), "bad_header"),
      (file_of([1], rate: 0), "bad_header"),
      (copy good[..12], "wrong_length"),
      (copy good[..16], "wrong_length"),
      (copy good[..17], "wrong_length"),
      (concat([good, "x"]), "wrong_length"),
      (concat([good, "xy"]), "wrong_length"),
      (concat([good[..8], [255, 255, 255, 255], good[12..]]), "wrong_length"),
    ]

    for (bytes, code) in refused {
      reply = scenes.upload(ann, "far", bytes)
      expect reply.status() == 400 and reply.text_at("error") == code
    }

    expect stored_rows("recordings").is_empty()
    expect scenes.upload(ann, "empty", file_of([])).status() == 201
  })
}

test "a file is stored whole, with its own header, however it's split on the way" {
  piece_size = each(1, 5, 11, 12, 13)
  scenarios.run(main.main, () => {
    ann = sign_up("ann")
    bytes = file_of([1, -2, 3], rate: 0x0102_0304)
    var reply = begin_upload(ann, bytes.size)
    for piece in bytes.chunks(piece_size) { reply = write_bytes("raw", piece, 1s) }

    expect has_status(reply, 201) and ann.get("/recordings/far").bytes() == bytes
    listed = ann.get("/recordings")
    expect listed.int_at("recordings.0.sample_rate") == 0x0102_0304
    expect listed.int_at("recordings.0.sample_count") == 3
  })
}

test "an upload that's broken off isn't stored, even if what came is a whole recording" {
  scenarios.run(main.main, () => {
    bytes = file_of([1, 2])
    _ = begin_upload(sign_up("ann"), bytes.size + 2)
    _ = write_bytes("raw", bytes, 1s)
    close("raw")
    wait(2m)
    expect stored_rows("recordings").is_empty()
  })
}

test "an upload isn't stored if its account is deleted before it ends" {
  scenarios.run(main.main, () => {
    (ann, bytes) = (sign_up("ann"), file_of([1, 2]))
    _ = begin_upload(ann, bytes.size)
    _ = write_bytes("raw", bytes[..14], 1s)
    expect ann.delete("/me").status() == 204
    expect has_status(write_bytes("raw", bytes[14..], 1s), 401)
    expect stored_rows("recordings").is_empty()
  })
}

test "a recording of more than 2^26 samples is refused" {
  scenarios.run(main.main, () => {
    expect has_status(begin_upload(sign_up("ann"), 12 + 2 * ((1 << 26) + 1)), 413)
  })
}

test "a name keeps its recording, even through a crash" {
  scenarios.run(main.main, () => {
    ann = sign_up("ann")
    expect scenes.upload(ann, "far", file_of([1])).status() == 201

    kill()
    start([])
    expect scenes.upload(ann, "far", file_of([2])).status() == 409
    expect scenes.upload(ann, "far", file_of([1])).status() == 200
    expect scenes.upload(sign_up("bo"), "far", file_of([2])).status() == 201
  })
}

test "when two uploads want the same name, only one gets it" {
  scenarios.run(main.main, () => {
    ann = sign_up("ann")
    statuses = simulate(only: [], () => {
      tasks.map_index(2, i => scenes.upload(ann, "far", file_of([i16(i)])).status())
    })

    expect statuses.sorted() == [201, 409]
  })
}

test "only its owner can download or delete a recording" {
  scenarios.run(main.main, () => {
    (ann, bo) = (sign_up("ann"), sign_up("bo"))
    bytes = file_of([-32_768, 0, 32_767])
    expect scenes.upload(ann, "far", bytes).status() == 201

    expect bo.get("/recordings/far").status() == 404
    expect bo.delete("/recordings/far").status() == 404
    expect bo.get("/recordings").int_at("recordings.size") == 0

    expect ann.get("/recordings/far").bytes() == bytes
    expect ann.delete("/recordings/far").status() == 204
    expect ann.get("/recordings/far").status() == 404
    expect scenes.upload(ann, "far", file_of([7])).status() == 201
  })
}

test "recordings are listed by name, in pages" {
  scenarios.run(main.main, () => {
    ann = sign_up("ann")
    for name in ["c", "a", "b"] {
      expect scenes.upload(ann, name, file_of([1])).status() == 201
    }

    first = ann.get("/recordings?limit=2")
    expect first.int_at("recordings.size") == 2 and first.text_at("recordings.0.name") == "a"

    second = ann.get("/recordings?limit=2&from={first.text_at("next")}")
    expect second.text_at("recordings.0.name") == "c" and second.json_at("next") == "null"
  })
}

test "whatever fails, an acknowledged upload is kept, and a retry is safe" {
  scenarios.run(main.main, () => {
    ann = sign_up("ann")
    bytes = file_of([1, 2, 3])
    reply = simulate(() => scenes.upload(ann, "far", bytes))
    if reply.end is :status(201) { expect ann.get("/recordings/far").bytes() == bytes }

    was_saved = ann.get("/recordings").int_at("recordings.size") == 1
    expect scenes.upload(ann, "far", bytes).status() == if was_saved { 200 } else { 201 }
    expect ann.get("/recordings/far").bytes() == bytes
  })
}

test "an upload under too long a name is told the limit, and nothing is found by that name" {
  scenarios.run(main.main, () => {
    ann = sign_up("ann")
    for name in ["x".repeat(201), "%C3%A9".repeat(101)] {
      reply = scenes.upload(ann, name, file_of([1]))
      expect reply.status() == 400 and reply.text_at("field") == "name"
      expect reply.text_at("message").contains("200 bytes")
      expect ann.get("/recordings/{name}").status() == 404
      expect ann.delete("/recordings/{name}").status() == 404
    }

    expect stored_rows("recordings").is_empty()
    expect scenes.upload(ann, "x".repeat(200), file_of([1])).status() == 201
    expect scenes.file_names().size == 1
  })
}

test "a name is refused if a part between backslashes or semicolons is . or .." {
  scenarios.run(main.main, () => {
    ann = sign_up("ann")
    for name in [`a\..\b`, `..\x`, "..;x", ".;x", "a;.."] {
      reply = scenes.upload(ann, name.percent_encode(), file_of([1]))
      expect reply.status() == 400 and reply.text_at("error") == "odd_path"
    }

    for name in [`a\b`, "a..b", "take;2"] {
      expect scenes.upload(ann, name.percent_encode(), file_of([1])).status() == 201
    }
  })
}

test "an upload is accepted or refused just as the rule for names says" {
  set_time_limit(120s)
  pieces: List<Text> = ["x", "x".repeat(199), "é".repeat(50), ".", `\`, ";"]
  pairs = pieces.flat_map(first => pieces.map(second => first + second))
  triples = pairs.flat_map(pair => pieces.map(third => pair + third))
  scenarios.run(main.main, () => {
    ann = sign_up("ann")
    for name in pieces + pairs + triples {
      reply = scenes.upload(ann, name.percent_encode(), file_of([1]))
      if name.replace(`\`, ";").split(';').any(part => part == "." or part == "..") {
        expect reply.status() == 400 and reply.text_at("error") == "odd_path"
      } else if name.size > 200 {
        expect reply.status() == 400 and reply.text_at("field") == "name"
      } else {
        expect reply.status() == 201 and reply.text_at("name") == name
        expect ann.delete("/recordings/{name.percent_encode()}").status() == 204
      }
    }
  })
}

test "a lowered quota keeps what's stored, and refuses more until there's room" {
  scenarios.run(main.main, () => {
    (ann, file) = (sign_up("ann"), file_of(List.filled(1000, i16(1))))
    expect scenes.upload(ann, "a", file).status() == 201

    kill()
    start(["QUOTA_BYTES=1000"])
    expect ann.get("/recordings/a").bytes() == file
    expect scenes.upload(ann, "a", file).status() == 200
    refused = scenes.upload(ann, "b", file_of([1]))
    expect refused.status() == 403 and refused.text_at("error") == "over_quota"

    expect ann.delete("/recordings/a").status() == 204
    expect scenes.upload(ann, "b", file_of([1])).status() == 201
  })
}
