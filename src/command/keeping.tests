// How --keep keeps the file that OUT replaces.
import file_details
import io
import sim
import server/scenarios {
  CommandResult, check_concurrent, main_host, power_loss, read_file, remove_file, run_command,
  write_file,
}
import ../main {
  after_fields, balanced, bank, bank_lines, demo_balance, files, make_link, prompt, shown,
  shown_frame, small, with_tool,
}

const converted = "100.00>0078\n  0.05>9001\n"

const last_operation = 100  // A run that keeps makes fewer file operations than this.

fn out_and_sent() -> (Text?, Text?) { (read_file("out"), read_file("sent")) }

fn rename(from: Path, to: Path) {
  main_host().edit_disk(disk => {
    with Fs, Disk, FileInfo, FileControl = edit disk {
      expect Fs.rename(:path(from), :path(to)) is :done
    }
  })
}

test "the old file is kept, under the name that was typed, even if OUT is a link" with scenarios {
  (out, file) = (each("out", "link"), each("sent", "./sent", "sent in May"))
  with_tool(small, () => {
    make_link("out", "link")
    expect run_command("fields examples payroll {out} --keep '{file}'", input: "y\n")
      == CommandResult { stdout: "{shown}{prompt}{balanced}Kept the old file as {file}\n" }
    expect (read_file("out"), read_file(file)) == (converted, "last week")
  })
}

test "the kept file is named last, after the headers and trailers" with scenarios {
  with_tool(bank, () => {
    write_file("archive/november.txt", "November")
    outcome = run_command(
      "{files} --control control --set date=20270107 --keep archive/december.txt",
      input: "y\n",
    )
    expect outcome.exit_code == 0
    expect after_fields(outcome) == """
      Header, 21 columns: "HDRACME20270107\{count 6}"
      Trailer, 22 columns: "TRL\{count 6}\{total 13}"
      {prompt}{demo_balance}Header: "HDRACME20270107000008"
      Trailer: "TRL0000080000018974710"
      Kept the old file as archive/december.txt

      """
    expect read_file("out") == "HDRACME20270107000008\n{bank_lines}TRL0000080000018974710\n"
    expect read_file("archive/december.txt") == "last week"
    expect read_file("archive/november.txt") == "November"
  })
}

test "a kept file can be read by a later run" with scenarios {
  with_tool(bank, () => {
    write_file("out", "{bank.payroll.lines()[0]}\n{bank.payroll.lines()[2]}\n")
    expect after_fields(run_command("{files} --yes --keep sent"))
      == "{demo_balance}Kept the old file as sent\n"
    expect after_fields(run_command("fields examples sent check --yes"))
      == "Before: 2 workers, wage total 14,675.70\nAfter:  2 workers, wage total 14,675.70\n"
  })
}

test "with no old file, FILE is left alone, whatever it is" with scenarios {
  (out, file) = (each("new", "link", "/dev/null"), each("sent", "absent", "nowhere/sent", "fields"))
  with_tool(small, () => {
    make_link("new", "link")
    had = read_file(file)
    expect run_command("fields examples payroll {out} --keep {file} --yes")
      == CommandResult { stdout: "{shown}{balanced}No old file to keep\n" }
    expect read_file(file) == had
    if out != "/dev/null" { expect read_file("new") == converted }
  })
}

test "a run that isn't approved, or ends with 1 or 3, keeps nothing" with scenarios {
  (file, text, answer, exit_code) = each(
    ("payroll", "078 10000\n", "n\n", 4),
    ("payroll", "078 10000\nCASH00005\n", "y\n", 1),
    ("payroll", "", "y\n", 1),
    ("control", `trailer {total 1}`, "y\n", 1),
    ("examples", "123498765\n987.65>1234\n", "y\n", 3),
    ("examples", "123408765\n 87.65>1234\n56  00120\n  1.20>0056\n", "y\n", 3),
  )
  with_tool(small, () => {
    write_file(file, text)
    outcome = run_command("{files} --control control --keep sent", input: answer)
    expect outcome.exit_code == exit_code
    expect not outcome.stdout.contains("old file")
    expect out_and_sent() == ("last week", "last year")
  })
}

test "a run whose payroll changes, at any moment, keeps nothing unless it goes on to the end"
    with scenarios {
  operation = each(1..=last_operation)
  with_tool(small, () => {
    (outcome, change) = sim.pause_at_file_operation(
      operation,
      1m,
      () => run_command("{files} -y --keep sent"),
      _ => write_file("payroll", "078 10000\r\n900100005\r\n"),
    )

    if operation == last_operation { expect change is none }  // So no operation was left out.
    expect (outcome.exit_code, out_and_sent()) == (0, (converted, "last week"))
      or (outcome.exit_code, out_and_sent()) == (1, ("last week", "last year"))
  })
}

test "if the disk fills as the payroll changes, exit 1 still means that nothing was written"
    with scenarios {
  operation = each(1..=last_operation)
  with_tool(small, () => {
    (outcome, _) = sim.pause_at_file_operation(
      operation,
      1m,
      () => run_command("{files} -y --keep sent"),
      _ => {
        write_file("payroll", "078 10000\r\n900100005\r\n")
        main_host().edit_disk(disk => disk.free_bytes = 0)
      },
    )

    saved = out_and_sent()
    expect outcome.exit_code != 1 or saved == ("last week", "last year")
    expect saved.0 == "last week" or saved == (converted, "last week")
  })
}

test "a FILE that can't be written, or mustn't be, is named after the question" with scenarios {
  (file, reason) = each(
    ("nowhere/sent.txt", `"nowhere/sent.txt": no such file or folder`),
    ("/dev/null", "it isn't a regular file"),
    (".", "it isn't a regular file"),
    ("fields", "it's one of the inputs"),
    ("examples", "it's one of the inputs"),
    ("./payroll", "it's one of the inputs"),
    ("control", "it's one of the inputs"),
    ("to-payroll", "it's one of the inputs"),
    ("./out", "it's OUT itself"),
    ("to-out", "it's OUT itself"),
  )
  out = each("out", "to-out")
  with_tool(small, () => {
    make_link("payroll", "to-payroll")
    make_link("out", "to-out")
    names = ["fields", "examples", "payroll", "control", "out"]
    had = names.map(name => read_file(name))
    command = "fields examples payroll {out} --control control --keep {file}"
    expect run_command(command, input: "y\n") == CommandResult {
      exit_code: 2,
      stdout: shown + shown_frame + prompt,
      stderr: "rearrange: can't keep the old file as {file}: {reason}\n",
    }

    expect names.map(name => read_file(name)) == had
  })
}

test "whatever fails, the old file is still whole, in OUT or in FILE" with scenarios {
  (out, file) = each(("out", "sent"), ("link", "archive/sent"))
  with_tool(small, () => {
    make_link("out", "link")
    write_file("archive/sent", "last year")
    outcome = simulate(() => run_command("fields examples payroll {out} -y --keep {file}"))
    if each(true, false) { power_loss() }

    saved = (read_file("out"), read_file(file))
    expect saved == (converted, "last week")
      or (outcome.exit_code != 0
        and saved.0 == "last week"
        and saved.1 is some("last week" | "last year"))
  })
}

test "two runs that keep act as if one ran after the other, so neither's file is lost"
    with scenarios {
  with_tool(small, () => {
    write_file("other", "444400700\n")
    check_concurrent(
      "{files} -y --keep sent",
      "fields examples other out -y --keep {each("sent", "also-sent")}",
    )
  })
}

test "wherever OUT comes to lead, at any moment, the file that's kept is the one that's replaced"
    with scenarios {
  set_time_limit(120s)
  operation = each(1..=last_operation)
  (out, from, to): (Str, Path, Path) = each(
    ("link", "to-january", "link"),
    ("link", "to-nothing", "link"),
    ("link", "to-sent", "link"),
    ("link", "spare", "outbox"),
    ("outbox/dec", "spare", "outbox"),
    ("outbox/dec", "empty", "outbox"),
    ("outbox/jan", "spare", "outbox"),
    ("outbox/jan", "empty", "outbox"),
  )
  originals = [("outbox/dec", "December"), ("spare/dec", "Spare"), ("spare/jan", "January")]
  with_tool(small, () => {
    for (path, text) in originals { write_file(path, text) }
    write_file("empty/other", "")
    make_link("outbox/dec", "link")
    make_link("spare/jan", "to-january")
    make_link("spare/new", "to-nothing")
    make_link("sent", "to-sent")
    (outcome, change) = sim.pause_at_file_operation(
      operation,
      1m,
      () => run_command("fields examples payroll {out} -y --keep sent"),
      _ => {
        if to.display() == "outbox" { rename("outbox", "moved") }
        rename(from, to)
      },
    )

    if operation == last_operation { expect change is none }  // So no operation was left out.
    held = ["outbox", "spare", "moved"].flat_map(folder => {
      ["dec", "jan", "new"].filter_map(name => read_file("{folder}/{name}"))
    })

    replaced = originals.map(original => original.1).filter(text => not held.has(text))
    expect (outcome.exit_code, held.count(text => text == converted), replaced.size) is (
      0,
      1,
      0 | 1,
    ) | (2, 0, 0)
    expect read_file("sent") == (replaced.first() else "last year")
    expect outcome.stdout.contains("Kept the old file") == not replaced.is_empty()
  })
}

test "a file that takes OUT's place is kept or left alone, until the rename itself" with scenarios {
  has_old_file = each(true, false)
  with_tool(small, () => {
    var lost = 0, stopped_late = 0
    for operation in 1..=last_operation {
      write_file("newer", "yesterday")
      write_file("sent", "last year")
      write_file("out", "last week")
      if not has_old_file { rename("out", "gone") }
      (outcome, change) = sim.pause_at_file_operation(
        operation,
        1m,
        () => run_command("{files} -y --keep sent"),
        _ => rename("newer", "out"),
      )

      if change is none { break }
      expect operation < last_operation
      if outcome.exit_code != 0 {
        expect (outcome.exit_code, read_file("out")) == (2, "yesterday")
      }

      if read_file("out") != "yesterday" and read_file("sent") != "yesterday" { lost += 1 }
      if outcome.exit_code != 0 and read_file("sent") != "last year" { stopped_late += 1 }
    }

    // No program can look at a name and replace it in one step.
    expect lost == 1

    // FILE stays as it was too, unless the file comes between FILE's rename and the last look.
    expect stopped_late == if has_old_file { 3 } else { 0 }
  })
}

// The mode and the group of everything in a folder, hidden or not.
fn permissions_in(folder: Path) -> List<(Int, Int)> {
  main_host().edit_disk(disk => {
    with Fs, Disk, FileInfo, FileControl = edit disk {
      opened = io.Folder.open_to_read(folder)
      :ok(entries) = FileInfo.read_folder(opened.handle) else panic("it's a folder")
      entries.map(entry => {
        found = file_details.metadata_in(opened, entry.name.utf8_lossy()) else panic("it's listed")
        (found.mode, found.group)
      })
    }
  })
}

fn set_permissions(path: Path, mode: Int, group: Int) {
  main_host().edit_disk(disk => {
    with Fs, Disk, FileInfo, FileControl = edit disk {
      file_details.chown(path, none, group)
      file_details.chmod(path, mode)
    }
  })
}

test "the copy of a private file is private from the start" with scenarios {
  operation = each(1..=last_operation)
  with_tool(small, () => {
    set_permissions("out", 0o600, 0)
    write_file("archive/november", "November")
    set_permissions("archive/november", 0o600, 0)
    (outcome, seen) = sim.pause_at_file_operation(
      operation,
      1m,
      () => run_command("{files} -y --keep archive/sent"),
      _ => permissions_in("archive"),
    )

    expect outcome.exit_code == 0
    if seen is some(found) { expect found.all(((mode, _)) => mode == 0o600) }
  })
}

test "the copy is never open to more people, whatever the umask or the file that it replaces"
    with scenarios {
  set_time_limit(120s)
  (mode, umask) = (each(0o600, 0o640, 0o604), each(0o022, 0))
  earlier: (Int, Int)? = each(none, (0o644, 0), (0o660, 9), (0o666, 7))
  with_tool(small, () => {
    main_host().edit_disk(disk => disk.default_umask = umask)
    for operation in 1..=last_operation {
      set_permissions("out", mode, 7)
      write_file("archive/sent", "last year")
      match earlier {
        some((its_mode, its_group)) => set_permissions("archive/sent", its_mode, its_group)
        none => remove_file("archive/sent")
      }

      (outcome, seen) = sim.pause_at_file_operation(
        operation,
        1m,
        () => run_command("{files} -y --keep archive/sent"),
        _ => permissions_in("archive"),
      )

      expect (outcome.exit_code, permissions_in("archive")) == (0, [(mode, 7)])
      found = seen else return
      wider = found.filter(((seen_mode, group)) => {
        // In another group, anyone could count as a member or as an outsider.
        for_anyone = (mode >> 3) & mode & 0o7
        allowed = if group == 7 { mode } else { 0o700 | (for_anyone << 3) | for_anyone }
        (seen_mode & 0o077 & ~allowed) != 0
      })

      expect wider.is_empty() or (wider.size == 1 and wider.first() == earlier)
    }

    panic("an operation was left out")
  })
}
