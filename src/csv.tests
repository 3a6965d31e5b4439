// What the command prints with --csv.
import server/scenarios { run_command }
import ./main { expect_csv, output_of, with_tool }

test "--csv prints the last table alone, in plain digits" with scenarios {
  (arguments, rows) = each(
    (
      "--leaves 0",
      "2,9,10,13,0 5,0,0,13,0 7,14,12,12,2 6,13,12,12,3 4,22,13,13,12 9,4,12,12,4 3,0,4,13,0"
        + " 10,32,12,12,20 8,2,12,12,10 1,4,13,13,1",
    ),
    ("--servers 1 --joins 0 --rooms 1000 --opens 0 --closes 0 --messages 0", "1,1000,1000,1250,0"),
  )
  with_tool(() => expect_csv(arguments, rows))
}

test "the last table has just the servers that stay, with the slots dealt among them"
    with scenarios {
  (arguments, rows) = each(
    (
      "--servers 4 --rooms 13 --opens 0 --joins 0 --leaves 1 --messages 50 --seed 3",
      "4,7,5,5,2 3,1,3,6,0 2,5,5,6,0",
    ),
    (
      "--servers 8 --rooms 96 --opens 0 --joins 8 --leaves 8",
      "14,4,4,15,0 11,26,15,15,11 15,6,15,15,2 9,20,15,15,7 16,26,15,15,18 13,1,15,15,4"
        + " 10,0,4,15,0 12,13,13,15,0",
    ),
    (
      "--servers 6 --rooms 1200 --opens 30 --joins 0 --leaves 5 --pace 0s --loss 40"
        + " --partitions 40 --seed 7",
      "6,1230,1230,1538,0",
    ),
    (
      "--servers 1 --rooms 8 --opens 0 --joins 4 --leaves 3 --messages 40 --pace 0s --seed 5",
      "5,5,5,5,0 4,3,3,5,0",
    ),
    (
      "--servers 20 --rooms 600 --opens 200 --joins 4 --leaves 12 --messages 2000 --slack 5"
        + " --pace 1ms --duplicates 30 --seed 11",
      "23,46,70,70,82 13,12,70,70,24 22,122,70,70,76 15,14,70,70,20 19,76,70,70,26"
        + " 17,86,70,70,42 14,35,70,70,7 24,111,70,70,48 16,2,50,70,0 18,50,50,70,0"
        + " 20,183,70,70,113 21,63,70,70,106",
    ),
  )
  with_tool(() => expect_csv("{arguments} --closes 0", rows))
}

// Server 3's join reaches the registry before server 2's.
test "the odd slots go to the servers that were admitted first" with scenarios {
  arguments =
    "--servers 1 --joins 2 --rooms 5 --opens 0 --closes 0 --messages 0 --pace 0s --slack 0"
  with_tool(() => expect_csv("{arguments} --seed 3", "1,1,2,2,0 3,2,2,2,0 2,2,1,1,1"))
}

fn trace_in(output: Str) -> List<Str> { output.lines().filter(line => line.contains("s  server ")) }

test "with --csv, the trace is the same, and comes first" with scenarios {
  with_tool(() => {
    arguments = "--servers 3 --rooms 6 --messages 5"
    trace = trace_in(output_of("{arguments} --trace")).join("\n")
    expect run_command("{arguments} --csv --trace").stdout
      == "{trace}\n{run_command("{arguments} --csv").stdout}"
  })
}
