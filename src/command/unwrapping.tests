// What's inside base64 or an upload form is searched too, and the report names each wrapper.
import server/scenarios { CommandResult, read_file, run_command }
import ../main { with_file }

test "a file is taken out of its upload form" with scenarios {
  file = "--XyZ\r\nContent-Disposition: form-data; name=\"name\"\r\n\r\nAnn\r\n--XyZ\r\n"
    + "Content-Disposition: form-data; name=\"cv\"; filename=\"cv.txt\"\r\n"
    + "Content-Type: text/plain\r\n\r\nAnn Lee\n--XyZ is my team\r\n--XyZ2\r\n\r\n--XyZ\r\n"
    + "Content-Disposition: form-data; name=\"note\"\r\n\r\n\r\n--XyZ--\r\n"
  with_file(file, () => {
    stdout = """
      Expected: 34 bytes, CRC-32 c86aac26
      Found:    257 bytes, CRC-32 99c310aa

      Explained: one restoration has the expected length and checksum.

      Restoration 1, after 1 mishap:
        - The file was sent as part 2 of 3 of an upload form.
        No byte of the content changed.
        The file is wrapped, so it may not open until it's restored.

      Wrote restoration 1 to restored.txt.

      """
    expect run_command("in --length 34 --checksum c86aac26 --out restored.txt")
      == CommandResult { stdout }
    expect read_file("restored.txt") == "Ann Lee\n--XyZ is my team\r\n--XyZ2\r\n"
    expect run_command("restored.txt --length 34 --checksum c86aac26")
      == CommandResult { stdout: "The file is intact: 34 bytes, CRC-32 c86aac26.\n" }
  })
}

const encoded_form =
  "LS1iMA0KQ29udGVudC1EaXNwb3NpdGlvbjogZm9ybS1kYXRhOyBuYW1lPSJjdiI7IGZpbGVuYW1l\r\n"
    + "PSJjdi50eHQiDQpDb250ZW50LVR5cGU6IHRleHQvcGxhaW4NCg0KUsODwqlzdW3Dg8KpDQpDYWbD\r\n"
    + "g8KpIG1hbmFnZXIgc2luY2UgMjAxOQ0KDQotLWIwLS0=\r\n"

test "two wrappers are listed last, in the order that they were put on" with scenarios {
  with_file(encoded_form, () => {
    stdout = """
      Expected: 34 bytes, CRC-32 a3d26935
      Found:    202 bytes, CRC-32 60950c44

      Explained: one restoration has the expected length and checksum.

      Restoration 1, after 4 mishaps:
        - Line endings were converted from LF to CRLF.
        - The text was read as Windows-1252 and encoded again as UTF-8.
        - The file was sent as part 1 of 1 of an upload form.
        - The file was encoded as base64.
        The content changed: characters outside ASCII, such as accented letters, were re-encoded.
        The file is wrapped, so it may not open until it's restored.

      """
    expect run_command("in --length 34 --checksum a3d26935") == CommandResult { stdout }
  })
}

test "each wrapper counts toward --max-mishaps" with scenarios {
  with_file(encoded_form, () => {
    stdout = """
      Expected: 34 bytes, CRC-32 a3d26935
      Found:    202 bytes, CRC-32 60950c44

      Unexplained: no short chain of the known mishaps fits this file.
      It's 168 bytes longer, so it may have been edited.
      It looks like base64, but no chain fits what's inside.

      """
    expect run_command("in --length 34 --checksum a3d26935 --max-mishaps 3")
      == CommandResult { exit_code: 1, stdout }
  })
}

test "different parts that fit are ambiguous, and the same part twice is not" with scenarios {
  file = "--b0\r\nContent-Disposition: form-data; name=\"a\"\r\n\r\nbuckeroo\n\r\n--b0\r\n"
    + "Content-Disposition: form-data; name=\"b\"\r\n\r\nplumless\r\n--b0\r\n"
    + "Content-Disposition: form-data; name=\"c\"\r\n\r\nplumless\r\n--b0--\r\n"
  with_file(file, () => {
    stdout = """
      Expected: 8 bytes, CRC-32 4ddb0c25
      Found:    189 bytes, CRC-32 df0ec934

      Ambiguous: 2 different restorations have the expected length and checksum.

      Restoration 1, after 1 mishap:
        - The file was sent as part 2 of 3 of an upload form.
        No byte of the content changed.
        The file is wrapped, so it may not open until it's restored.

      Restoration 2, after 2 mishaps:
        - A final newline (LF) was added.
        - The file was sent as part 1 of 3 of an upload form.
        If the file is plain text, no words changed. Any other kind may be broken until it's restored.
        The file is wrapped, so it may not open until it's restored.

      Wrote restoration 2 to picked.txt.

      """
    expect run_command("in --length 8 --checksum 4ddb0c25 --out picked.txt --pick 2")
      == CommandResult { stdout }
    expect read_file("picked.txt") == "buckeroo"
    expect run_command("in --length 8 --checksum 4ddb0c25").exit_code == 3
  })
}

test "a bit that flipped before the upload is placed in the unwrapped file" with scenarios {
  file = "data:text/plain;charset=utf-8;base64,V2h5IG1lPz8_LQpCZWNhdXNlPj4-DQo"
  with_file(file, () => {
    stdout = """
      Expected: 21 bytes, CRC-32 6e82e7a9
      Found:    68 bytes, CRC-32 6119e007

      Explained: one restoration has the expected length and checksum.

      Restoration 1, after 3 mishaps:
        - Line endings were converted from LF to CRLF.
        - A bit flipped at offset 9 of the unwrapped file: 0x0d became 0x2d '-'.
        - The file was encoded as a base64 data URL.
        The content changed: check the place where the bit flipped.
        The file is wrapped, so it may not open until it's restored.

      """
    expect run_command("in --length 21 --checksum 6e82e7a9") == CommandResult { stdout }
  })
}

test "an original that's itself base64 is still restored" with scenarios {
  file = "c2VjcmV0\r\nc2VjcmV0\r\n"
  with_file(file, () => {
    stdout = """
      Expected: 18 bytes, CRC-32 671cfadd
      Found:    20 bytes, CRC-32 e9b41d93

      Explained: one restoration has the expected length and checksum.

      Restoration 1, after 1 mishap:
        - Line endings were converted from LF to CRLF.
        If the file is plain text, no words changed. Any other kind may be broken until it's restored.

      """
    expect run_command("in --length 18 --checksum 671cfadd") == CommandResult { stdout }
  })
}

test "base64 with bits left over isn't a wrapper" with scenarios {
  file = "c2VjcmV0Ch==\n"
  with_file(file, () => {
    stdout = """
      Expected: 7 bytes, CRC-32 e2ebb28c
      Found:    13 bytes, CRC-32 3fa1226a

      Unexplained: no short chain of the known mishaps fits this file.
      It's 6 bytes longer, so it may have been edited.

      """
    expect run_command("in --length 7 --checksum e2ebb28c")
      == CommandResult { exit_code: 1, stdout }
  })
}

test "an unexplained wrapper is named by its outside" with scenarios {
  (file, kind) = each(
    ("QUJD\n", "base64"),
    ("data:;base64,QUJD", "base64"),
    ("--b\r\n:\r\n\r\nQUJD\r\n--b--", "an upload form"),
  )
  with_file(file, () => {
    result = run_command("in -l 100 -c 0 -m {each(1, 4)}")
    expect result.exit_code == 1
    expect result.stdout.ends_with(
      "edited.\nIt looks like {kind}, but no chain fits what's inside.\n"
    )
  })
}
