// Folders that lack one of a ledger's two files, or both.
import server/scenarios {
  main_host, power_loss, read_file, read_file_bytes, remove_file, run_command, write_file,
}
import ../main { Write, full_reports, jars, lacks, log_contents, log_files, no_ledger, with_ledger }
import ./histories { enter_rounds, prepare_import }
import ./padding { fill_log_to_the_brink, set_off_checkpoint }

test "a mistyped folder doesn't become a ledger" with scenarios {
  with_ledger(() => {
    write_file("other/notes", "")
    folder = each("missing", "other")
    expect run_command("{folder} swap A 1 --at 2020-03-01T10:00") == no_ledger
    expect read_file("{folder}/ledger.0") is none
  })
}

test "a ledger that was copied without its second file isn't taken for no ledger" with scenarios {
  with_ledger(() => {
    enter_rounds()
    remove_file("room/ledger.1")
    expect jars("flags") == lacks(1)
  })
}

test "a refused change doesn't leave an empty file in place of the missing records" with scenarios {
  with_ledger(() => {
    write_file("copy/ledger.1", "\n{"-".repeat(62)}\n")
    expect run_command("copy swap A 1 --at 2020-02-01T09:00+00:00") == lacks(0)
    expect read_file_bytes("copy/ledger.0") is none
    expect run_command("copy flags") == lacks(0)
  })
}

type Fate = kept | emptied | removed

fn Fate.befall(self, file: Str) {
  match self {
    :kept => {}
    :emptied => write_file(file, "")
    :removed => remove_file(file)
  }
}

test "whichever files are lost, a ledger is read whole or refused, and is only absent if it's empty"
    with scenarios {
  with_ledger(() => {
    enter_rounds()

    is_moved = each(false, true)
    if is_moved { set_off_checkpoint() }

    log_file = log_files[if is_moved { 1 } else { 0 }]
    spare_file = log_files[if is_moved { 0 } else { 1 }]
    expect (read_file_bytes(log_file) else []).size > (read_file_bytes(spare_file) else []).size

    report = each("flags A", "show A", "history A 3")
    intact = jars(report)
    log = each(Fate.all)
    spare = each(Fate.all)
    log.befall(log_file)
    spare.befall(spare_file)

    answer = jars(report)
    if log is :kept and spare is not :removed {
      expect answer == intact
    } else if log is :kept or spare is :kept {
      expect answer.exit_code == 3 and answer.stdout == ""
      expect answer.stderr.starts_with("jars: the ledger can't be opened: ")
    } else {
      expect answer == no_ledger
    }

    // Nothing starts a new ledger over what's left of the old one.
    added = jars("add-string B 1 --at 2020-01-01T08:00")
    expect added.exit_code == if log is not :kept and spare is :kept { 3 } else { 0 }
    if log is :kept { expect jars(report) == intact }
  })
}

fn files_in(folder: Str) -> List<(Text, List<u8>)> {
  files = main_host().edit_disk(disk => disk.files.map((path, contents) => (path, contents)))
  files.filter(file => file.0.starts_with("{folder}/"))
}

test "no command writes to a ledger that lacks the file with its records" with scenarios {
  with_ledger(() => {
    prepare_import(false)

    is_moved = each(false, true)
    if is_moved { set_off_checkpoint() }

    remove_file(log_files[Int(is_moved)])
    spare_file = log_files[Int(not is_moved)]

    // The spare may have a changed byte too.
    var spare = read_file_bytes(spare_file) else panic("a ledger has both files")
    if each(none, 0, 1, 63) is some(at) { spare[at] = '1' }
    write_file(spare_file, spare)

    before = files_in("room")
    expect before == [(spare_file, spare)]
    others: List<Text> = ["{Write.import_rows.command} --dry-run", "flags", "export"]
    for command in Write.all.map(write => write.command) + others + full_reports {
      expect jars(command) == lacks(Int(is_moved))
      expect files_in("room") == before
    }
  })
}

test "whatever failed last, a change puts back a lost spare, and writes nothing if the records are lost"
    with scenarios {
  set_time_limit(120s)
  with_ledger(() => {
    enter_rounds()
    fill_log_to_the_brink()

    // After a power cut, the log is moved to the other file too.
    if each(false, true) { power_loss() }
    simulate(() => { _ = jars(Write.swap.command) })

    // The files are read first, since the power may be cut after the export.
    files = log_contents()
    intact = jars("export")
    var spares = 0
    for kept, found in files {
      contents = found else panic("a ledger has both files")
      folder = "copy{kept}"
      write_file("{folder}/ledger.{kept}", contents)
      before = files_in(folder)
      answer = run_command("{folder} set-levels A --warning 200 --failure 500")
      if answer.exit_code == 0 {
        expect run_command("{folder} export") == intact
        spares += 1
      } else {
        expect answer == if contents.is_empty() { no_ledger } else { lacks(1 - kept) }
        expect files_in(folder) == before
      }
    }

    expect spares > 0
  })
}
