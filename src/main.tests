// The command's exit codes. Its other tests are in end_to_end/, by subject.
import server/scenarios { run_command, write_file }
import ./end_to_end/command { refused, run_files, run_piped, sample_csv, sample_rules }

pub fn with_tool(scene: fn()) { scenarios.run(main, autostart: false, scene) }

test "a mistake in a file is reported with its place" with scenarios {
  with_tool(() => {
    expect run_files(sample_rules.replace("reports", "reprots"), sample_csv) == refused(
      1,
      "rules:4:17: expected a kind of event (report, warning, fixed), but found reprots",
    )
    expect run_piped(sample_rules, "time,account,kind,source\n2027-01-01,,report,x")
      == refused(1, "standard input:2: the account is blank")
    latin = [u8(0xe9)]
    expect run_files(sample_rules, latin) == refused(1, "events.csv: the file isn't UTF-8")
    expect run_files(latin, sample_csv) == refused(1, "rules: the file isn't UTF-8")
  })
}

test "a missing file or operand ends with 2" with scenarios {
  with_tool(() => {
    write_file("rules", sample_rules)
    expect run_command("rules x") == refused(2, "\"x\": no such file or folder")
    expect run_command("rules").exit_code == 2
    expect run_command("--help").stdout.contains("usage")
  })
}
