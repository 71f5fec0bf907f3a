// FILE is never overwritten or removed, by --force or with a stopped run's hidden file.
import file_details
import io
import system
import server/scenarios { CommandResult, read_file, run_command, write_file }
import ../main {
  both_modes, cv_options, cv_report, damaged_cv, earlier_try, file_names, force_old,
  leave_hidden_file, restored_cv, run_with_change_at_each_step, run_with_change_during_search,
  with_earlier_try, with_file,
}

const holds_original =
  "mismatch: --out already exists and holds your original, which --force never replaces\n"

test "--force never replaces FILE, whatever it's called" with scenarios {
  with_file(damaged_cv, () => {
    file_details.chmod("in", each(both_modes))
    write_file("folder/other", "")
    file_details.make_symlink("in", "link")
    file_details.make_symlink(".", "here")
    file_details.make_hard_link("in", "hard")
    out = each("in", "./in", "folder/../in", "here/in", "hard")
    expect run_command("{each("in", "link")} {cv_options} --out {out} --force")
      == CommandResult { exit_code: 2, stdout: cv_report, stderr: holds_original }
    expect io.read("in") == damaged_cv.bytes and io.is_same_file("in", "hard")
  })
}

test "a copy of FILE can be replaced, and its other names keep their bytes" with scenarios {
  with_earlier_try(() => {
    write_file("old.txt", damaged_cv)
    file_details.make_hard_link("old.txt", "hard")
    expect run_command(force_old).exit_code == 0
    expect io.read("old.txt") == restored_cv.bytes and io.read("hard") == damaged_cv.bytes
  })
}

test "a link that takes the name during the run doesn't lead it to FILE" with scenarios {
  with_earlier_try(() => {
    file_details.chmod("in", each(both_modes))
    file_details.make_symlink("in", "link")
    run_with_change_at_each_step(force_old, () => io.rename("link", "old.txt"))
    expect io.read("in") == damaged_cv.bytes
  })
}

const newer_cv = "Ann Lee\r\nBaker and cook\r\n"

test "--force doesn't replace a newer FILE that was saved during the search" with scenarios {
  with_file(damaged_cv, () => {
    write_file("newer", newer_cv)
    file_details.make_symlink("in", "link")
    command = "{each("in", "link")} {cv_options} --out in --force --pick 1"
    result = run_with_change_during_search(command, () => io.rename("newer", "in"))
    expect result == CommandResult { exit_code: 2, stdout: cv_report, stderr: holds_original }
    expect io.read("in") == newer_cv.bytes
  })
}

test "whenever a newer FILE is saved, --force leaves it, however it's named" with scenarios {
  with_file(damaged_cv, () => {
    write_file("newer", newer_cv)
    file_details.make_symlink("in", "link")
    file_details.make_symlink(".", "here")
    (file, out) = each(("in", "in"), ("link", "in"), ("in", "here/in"))
    run_with_change_at_each_step(
      "{file} {cv_options} --out {out} --force",
      () => io.rename("newer", "in"),
    )
    expect io.read("in") == (if io.exists("newer") { damaged_cv } else { newer_cv }).bytes
  })
}

type Move = linked | hard_linked | renamed

test "--force leaves a file that became FILE during the search" with scenarios {
  with_earlier_try(() => {
    move = each(Move.all)
    result = run_with_change_during_search(force_old, () => {
      match move {
        :linked => file_details.make_symlink("old.txt", "next")
        :hard_linked => file_details.make_hard_link("old.txt", "next")
        :renamed => io.rename("in", "old.txt")
      }

      if move is not :renamed { io.rename("next", "in") }
    })

    expect result == CommandResult { exit_code: 2, stdout: cv_report, stderr: holds_original }
    expect io.read("old.txt") == (if move is :renamed { damaged_cv } else { earlier_try }).bytes
  })
}

test "a FILE that an interrupted --out left behind isn't removed" with scenarios {
  with_file("", () => {
    leftover = ".new.2138d5192571b731.saving~"
    write_file(leftover, damaged_cv)
    result = run_command("{leftover} {cv_options} -o new")
    expect result.stdout.contains("Explained") and result.stderr.contains("Rename it")
    expect result.exit_code == 2 and read_file(leftover) == damaged_cv
  })
}

test "--force doesn't clear away a FILE that an interrupted run left" with scenarios {
  with_earlier_try(() => {
    hidden = leave_hidden_file(force_old)
    write_file(hidden, damaged_cv)
    result = run_command("{hidden} {cv_options} --out old.txt --force")
    expect result.exit_code == 2 and result.stderr.contains("Rename it")
    expect read_file(hidden) == damaged_cv and read_file("old.txt") == earlier_try
  })
}

test "FILE survives under any name that a save uses, however it's reached" with scenarios {
  with_file(damaged_cv, () => {
    options = "{cv_options} -o {each("new", "folder/new", "n".repeat(250))}"
    write_file("folder/other", "")
    mode = each(both_modes)
    file_details.chmod("in", mode)
    _ = leave_hidden_file("in {options}")

    names = file_names()
    expect names.size > 2
    name = each(names)
    write_file(name, damaged_cv)
    file_details.chmod(system.any_path(name), mode)
    file_details.make_symlink(system.any_path(name), "link")
    expect run_command("{each(name, "link")} {options}").stdout.contains("Explained")
    expect read_file(name) == damaged_cv
  })
}

table Letter | text: Str {
  small      | "a"
  capital    | "A"
  dot        | "."
  accent     | "É"
  sign       | "€"
  face       | "😀"
}

test "a FILE that's moved to a save's hidden name during the search isn't removed" (
  letters: List<Letter>,
  is_long: Bool,
  is_forced: Bool,
) with scenarios {
  with_file(damaged_cv, () => {
    out = (
      "x" + letters.map(letter => letter.text).join("").repeat(if is_long { 255 } else { 1 })
    ).first_bytes(255)
    if is_forced { write_file(out, earlier_try) }
    command = "in {cv_options} --out {out} {if is_forced { "--force" } else { "" }}"
    hidden = system.any_path(leave_hidden_file(command))
    result = run_with_change_during_search(command, () => io.rename("in", hidden))
    expect result.exit_code == 2 and result.stderr.contains("unfinished save")
    expect io.read(hidden) == damaged_cv.bytes
    expect read_file(out) == if is_forced { earlier_try } else { none }
  })
}
