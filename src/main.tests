// These tests run the real main on a simulated machine. The scripts in test/ use real commands.
import exec { Script }
import server/scenarios { CommandResult, read_file, run_command, write_file }
import ./fakes { DirectHandover }
import ./handover { Handover }

with Handover = DirectHandover {}

fn with_tool(scene: fn()) {
  scenarios.run(main, autostart: false, files: [("in", "a\nb\n")], scene)
}

test "a wrong command line or a missing sample exits with 2" with scenarios {
  with_tool(() => {
    expect run_command("--help").stdout.contains("usage")
    expect run_command("--help").stdout.contains("--shrink-sample")
    expect run_command("--help").stdout.contains("--expect FILE")
    expect run_command(each("cat", "--shrink-sample cat"))
      == CommandResult { exit_code: 2, stderr: "pipetest: --input is needed (see --help)\n" }
    expect run_command("-i in").exit_code == 2
    expect run_command("-i in --timeout 0s cat").exit_code == 2
    expect run_command("-i in --mixtures 10001 cat").exit_code == 2
    expect run_command("-i x cat")
      == CommandResult { exit_code: 2, stderr: "pipetest: \"x\": no such file or folder\n" }
  })
}

test "the sample is never overwritten by a case, however it's given" with scenarios {
  with_tool(() => {
    expect run_command(
      "-i {each("in", "./in", "-")} --save {each("in", "./in")} cat",
      input: "a\nb\n",
    ) == CommandResult { exit_code: 2, stderr: "pipetest: --save would overwrite the sample\n" }
    expect read_file("in") == "a\nb\n"
  })
}

test "a case that can't be replayed exits with 2, before the command is run" with scenarios {
  with_tool(() => {
    expect run_command("-i in --replay x cat").exit_code == 2
    expect run_command("-i in --replay in cat").stderr.contains("the case isn't valid")
    expect run_command("-i in --replay x --save y cat").stderr.contains("can't be used together")
  })
}

test "a replayed case is never overwritten" with scenarios {
  with_tool(() => {
    case = `{"sample_base64":"YQo=","steps":[{"cut":1}]}`
    write_file("case", case)
    expect run_command("--replay case --shrink-sample --save {each("case", "./case")} cat")
      == CommandResult {
        exit_code: 2,
        stderr: "pipetest: --save would overwrite the case that's replayed\n",
      }

    expect read_file("case") == case
  })
}

test "an expected output that can't be read exits with 2" with scenarios {
  with_tool(() => {
    expect run_command("-i in --expect x cat")
      == CommandResult { exit_code: 2, stderr: "pipetest: \"x\": no such file or folder\n" }
  })
}

test "the expected output is never overwritten, even if it's empty" with scenarios {
  with_tool(() => {
    expected = each("dog\n", "")
    write_file("want", expected)
    expect run_command("-i in --expect want --save {each("want", "./want")} cat") == CommandResult {
      exit_code: 2,
      stderr: "pipetest: --save would overwrite the expected output\n",
    }

    expect read_file("want") == expected
  })
}

test "the case, the sample and the expected output are checked in that order" with scenarios {
  with_tool(() => {
    write_file("bad", "not a case")
    write_file("want", "dog\n")
    (mistakes, reported) = each(
      ("--replay bad --shrink-sample --save bad cat", "overwrite the case"),
      ("--replay bad --shrink-sample --save in cat", "the case isn't valid"),
      ("--expect missing --save in cat", "overwrite the sample"),
      ("--expect missing --save want cat want", "no such file"),
      ("--expect want --save want cat want", "overwrite the expected output"),
    )

    expect run_command("-i in {mistakes}").stderr.contains(reported)
  })
}

test "a calm run has 30 s by default" with scenarios {
  with_tool(() => {
    Exec.register("filter", Script { steps: [:read_to_end, :sleep(30.1s)] })
    expect run_command("-i in --runs 2 filter") == CommandResult {
      exit_code: 2,
      stderr: "pipetest: even in calm runs, the command doesn't finish within --timeout (30s)\n",
    }
  })
}
