// Scans, options and marks that are refused.
import io
import server/scenarios { CommandResult, read_file_bytes, run_command, write_file }
import ../main { pair, pulse, refusal, with_scan }
import ../marks

test "wrong files and options are refused" with scenarios {
  with_scan(pulse, () => {
    expect run_command("x out {pair}") == refusal(2, "\"x\": no such file or folder")
    expect run_command(". out {pair}")
      == refusal(2, "the scan has to be a regular file, since it's read twice")
    expect run_command("in ./in {pair}") == refusal(2, "OUT would overwrite the scan")
    expect run_command("in x/out {pair}")
      == refusal(3, "can't write the output: \"x/out\": no such file or folder")
    for options in ["--width 2", "--width 0 --height 1", "{pair} --depth 17", "{pair} -r -1"] {
      expect run_command("in out {options}").exit_code == 2
    }

    expect read_file_bytes("in") == pulse and read_file_bytes("out") is none
  })
}

test "a scan that doesn't fit the format is refused, and the old output is kept" with scenarios {
  with_scan([1, 0, 2, 0, 0, 4], () => {
    write_file("out", "old")
    write_file("empty", "")
    expect run_command("empty out {pair}") == refusal(1, "the scan has no frames")
    expect run_command("in out --width 2 --height 2") == refusal(
      1,
      "the scan's 6 bytes aren't whole frames of 4: check --width, --height and --depth",
    )
    expect run_command("in out --width 1 --height 1 --depth 10 -r 0")
      == refusal(1, "frame 2 has level 1024, which is too high for --depth")
    expect read_file_bytes("out") == "old".bytes
  })
}

test "a refusal prints no frame, and leaves no file" with scenarios {
  (name, scan, arguments, expected) = each(
    (
      "scan",
      "abcdef",
      "- --width 2 --height 2",
      refusal(
        1,
        "the scan's 6 bytes aren't whole frames of 4: check --width, --height and --depth",
      ),
    ),
    (
      "scan",
      "0?0@0?",
      "out --width 1 --height 1 --depth 14 --hold 1",
      refusal(1, "frame 1 has level 16432, which is too high for --depth"),
    ),
    (
      "reel.saving~",
      "abc",
      "out --width 1 --height 1",
      refusal(2, "the scan is an unfinished output, which saving may remove: rename it"),
    ),
    (
      "scan",
      "abc",
      "missing/out --width 1 --height 1",
      refusal(3, "can't write the output: \"missing/out\": no such file or folder"),
    ),
  )

  with_scan([], () => {
    write_file(name, scan)
    names = io.list_names(".")
    expect run_command("{name} {arguments}") == expected
    expect io.list_names(".") == names
  })
}

test "a level that's too high is refused, however its frame is marked" with scenarios {
  with_scan([1, 0, 0, 4, 2, 0], () => {
    expect run_command("in out --width 1 --height 1 --depth 10 --{each(marks.Kind.all).name} 1")
      == refusal(1, "frame 1 has level 1024, which is too high for --depth")
  })
}

test "a black level that the depth doesn't have is refused before any frame" with scenarios {
  (depth, highest) = each((8, 255), (10, 1023), (16, 65_535))
  with_scan([1, 0, 2, 0], () => {
    write_file("out", "old")
    command = "in {each("-", "out")} --width 1 --height 1 --depth {depth} --black"
    expect run_command("{command} {highest + 1}")
      == refusal(2, "--black has to be from 0 to {highest} at this depth")
    for level in [" -1", " 8.5", " x", " 65536", " {1 << 60}", " {"9".repeat(30)}", "=", ""] {
      result = run_command("{command}{level}")
      expect result.exit_code == 2 and result.stdout == ""
      expect result.stderr.lines()[0].contains("--black")
    }

    expect read_file_bytes("out") == "old".bytes
    expect run_command("{command} {highest}").exit_code == 0
  })
}

test "a mark that's malformed, backward or past the end is refused before any frame"
    with scenarios {
  kind = each(marks.Kind.all)
  option = "--{kind.name}"
  with_scan("06z06", () => {
    write_file("out", "old")
    command = "in {each("-", "out")} --width 1 --height 1 {option}"
    expect run_command("{command} 3-5")
      == refusal(2, "frame 5 is marked as {kind.title}, but the last frame is 4")
    for frames in ["5", "0-{1 << 56} {option} 1", "3-2", "1-", "-1", "1-2-3", "x", "{1 << 60}"] {
      result = run_command("{command} {frames}")
      expect result.exit_code == 2 and result.stdout == ""
    }

    expect read_file_bytes("out") == "old".bytes
    expect run_command("{command} 0-4").exit_code == 0
  })
}

test "a wrong list of cuts is refused" with scenarios {
  with_scan(pulse, () => {
    write_file("good", "1\n")
    write_file("wrong", "1\ntwo\n")
    expect run_command("in out {pair} --cut 3")
      == refusal(2, "a cut is marked at frame 3, but the last frame is 2")
    expect run_command("in out {pair} --cuts wrong")
      == refusal(2, "line 2 of the list of cuts isn't a frame number, or a mark such as bad 20-23")
    expect run_command("in out {pair} --cuts x") == refusal(2, "\"x\": no such file or folder")
    expect run_command("in good {pair} --cuts good")
      == refusal(2, "OUT would overwrite the list of cuts")
  })
}

test "a wrong mark in the file is refused before any frame" with scenarios {
  with_scan("06z06", () => {
    write_file("marks", "bad 1\njoin 3-2\n")
    expect run_command("in - --width 1 --height 1 --cuts marks")
      == refusal(2, "line 2 of the list of cuts has a range that runs backward")
    write_file("marks", "join 2-9\nbad 1\n")
    expect run_command("in - --width 1 --height 1 --cuts marks")
      == refusal(2, "frame 9 is marked as joined, but the last frame is 4")
  })
}

test "each of several lists is checked as a single one is, and named for a wrong line"
    with scenarios {
  var names: List<Text> = ["good", "good"]
  names.insert(each(0..=2), "reel")
  options = "{pair} --cuts {names.join(" --cuts ")}"
  with_scan(pulse, () => {
    write_file("good", "# sound\n\n1\n")
    expect run_command("in - {options}") == refusal(2, "\"reel\": no such file or folder")
    write_file("reel", "2\nbad 2-1\n")
    expect run_command("in - {options}")
      == refusal(2, "line 2 of the list of cuts \"reel\" has a range that runs backward")
    write_file("reel", "3\n")
    expect run_command("in - {options}")
      == refusal(2, "a cut is marked at frame 3, but the last frame is 2")
  })
}
