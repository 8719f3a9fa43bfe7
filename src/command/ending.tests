// What a failure, a signal or another run does to the output.
import io
import server/scenarios {
  CommandResult, check_all_or_nothing, check_concurrent, read_file_bytes, run_command,
  set_disk_fault, start_command, wait, write_file,
}
import ../main { pair, pulse, with_scan }

const replaced = "steady: OUT was replaced\n"

test "whatever fails, the output is whole or absent" with scenarios {
  with_scan(pulse, () => check_all_or_nothing("in out {pair}"))
}

test "a signal during a slow sync leaves the old output, and nothing beside it" with scenarios {
  with_scan(pulse, () => {
    write_file("out", "old")
    names = io.list_names(".")
    set_disk_fault(:slow(1s))
    process = start_command("in out {pair}")
    wait(500ms)
    expect io.list_names(".").size == names.size + 1
    process.signal(:term)
    expect process.wait_for_exit(1m) == 143
    expect process.stderr() == "steady: the run was stopped\n"
    expect io.list_names(".") == names and read_file_bytes("out") == "old".bytes
  })
}

test "if OUT's folder can't be synced, the run fails and says that OUT was replaced"
    with scenarios {
  with_scan(pulse, () => {
    write_file("out", "old")
    set_disk_fault(:error_after(1))
    expect run_command("in out {pair} -r 0") == CommandResult {
      exit_code: 3,
      stderr: "{replaced}steady: can't write the output: \"out\": the system reported an error\n",
    }

    expect read_file_bytes("out") == pulse
  })
}

test "two runs with one output act as if one ran after the other" with scenarios {
  with_scan(pulse, () => check_concurrent("in out {pair} -r 1", "in out {pair} -r 2"))
}

test "a reader that goes away ends the tool with 141" with scenarios {
  with_scan(pulse, () => {
    process = start_command("in - {pair}")
    process.close_output()
    expect process.wait_for_exit(1m) == 141
  })
}
