// The simulated machine has no named pipes, so test/pipes.sh tries those.
import server/scenarios { run_command, write_file }
import ./main { refused, with_tool }

test "standard input can't be named twice" with scenarios {
  (files, name) = each(
    ("--record - --record -", "-"),
    ("--record - -f -", "-"),
    ("-f - --record calm --record -", "-"),
    ("--record - --record /dev/stdin", "/dev/stdin"),
    ("-f /dev/fd/0 --record -", "/dev/fd/0"),
  )
  with_tool(() => {
    write_file("calm", "")
    expect run_command("plan -r 3 --goal 50 {files} surface surface", input: "1:2:1\n")
      == refused("{name}: standard input is named twice, among --record and --loss-file")
  })
}

test "standard input can't be both the loss file and a record" with scenarios {
  command = "plan --rounds 6 --goal 90 --loss-file - --record - surface surface"
  with_tool(() => {
    expect run_command(command, input: "1:2:1\n")
      == refused("-: standard input is named twice, among --record and --loss-file")
  })
}
