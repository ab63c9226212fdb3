// These tests run the real main on a simulated machine.
import server/scenarios { CommandResult, run_command, write_file }

const patterns = """
  events report, warning, fixed

  rule first-warning:
    3 independent reports in 7d
    propose warning "Ask the customer to scan their machine"
  """

const complaints = """
  time,account,kind,id,source,category
  2027-01-01T08:00:00Z,ann,report,r1,spamcop,spam
  2027-01-02T08:00:00Z,ann,report,r2,abusix,spam
  2027-01-02T09:00:00Z,bo,report,r3,cert,scan
  2027-01-03T08:00:00Z,ann,report,r1,cert,spam
  2027-01-04T08:00:00Z,ann,report,r4,cert,
  """

fn with_tool(scene: fn()) {
  scenarios.run(main, autostart: false, files: [("rules", patterns), ("in", complaints)], scene)
}

fn refused(exit_code: u8, message: Str) -> CommandResult {
  CommandResult { exit_code: exit_code, stderr: "complaints: {message}\n" }
}

test "a mistake in a file is reported with its place" with scenarios {
  with_tool(() => {
    write_file("typo", patterns.replace("reports", "reprots"))
    expect run_command("typo in") == refused(
      1,
      "typo:4:17: expected a kind of event (report, warning, fixed), but found reprots",
    )
    expect run_command("rules -", input: "time,account,kind,source\n2027-01-01,,report,x")
      == refused(1, "standard input:2: the account is blank")
    write_file("latin", [u8(0xe9)])
    expect run_command("rules latin") == refused(1, "latin: the file isn't UTF-8")
    expect run_command("latin in") == refused(1, "latin: the file isn't UTF-8")
  })
}

test "a missing file or operand ends with 2" with scenarios {
  with_tool(() => {
    expect run_command("rules x") == refused(2, "\"x\": no such file or folder")
    expect run_command("rules").exit_code == 2
    expect run_command("--help").stdout.contains("usage")
  })
}
