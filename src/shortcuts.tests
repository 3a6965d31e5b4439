// What the command prints with --shortcuts.
import server/scenarios
import ./main { expect_csv, output_of, saved_output, with_tool }

test "shortcuts show in the search lengths and the packets" with scenarios {
  flawless = "--pace 1s --loss 0 --duplicates 0 --partitions 0 --delay 1ms"
  (name, options) = each(
    (
      "shortcuts-to-rooms-that-stay",
      "--servers 3 --rooms 3 --opens 0 --closes 0 --joins 0 --messages 90 --seed 4 {flawless}",
    ),
    (
      "shortcuts-as-servers-join",
      "--servers 3 --rooms 6 --opens 0 --closes 0 --joins 2 --messages 120 --seed 2 {flawless}",
    ),
    (
      "shortcuts-as-rooms-close",
      "--servers 4 --rooms 12 --opens 4 --closes 8 --joins 1 --messages 300 --seed 6 {flawless}",
    ),
    ("shortcuts-without-messages", "--servers 3 --rooms 10 --joins 1 --messages 0 --seed 9"),
  )
  with_tool(() => {
    expect output_of("{options} --slack 0 --shortcuts") == saved_output(name)
  })
}

test "with shortcuts, rooms are placed and closed on a busy, faulty network" with scenarios {
  (arguments, rows) = each(
    (
      "--servers 12 --rooms 200 --opens 100 --closes 0 --joins 3 --messages 20000 --slack 5"
        + " --loss 40 --duplicates 30 --partitions 40 --seed 11",
      "11,15,21,21,34 13,4,21,21,17 5,30,21,21,26 8,0,21,21,5 2,7,12,21,0"
        + " 15,15,15,21,0 3,29,21,21,8 4,36,21,21,23 14,10,21,21,12 9,23,21,21,14"
        + " 6,43,21,21,36 10,13,21,21,28 1,9,21,21,16 7,35,21,21,30 12,31,21,21,40",
    ),
    (
      "--servers 5 --rooms 40 --opens 10 --closes 50 --joins 2 --messages 5000 --slack 0 --seed 3",
      "7,0,0,1,0 5,0,0,1,0 1,0,0,1,0 4,0,0,1,0 3,0,0,1,0 6,0,0,1,0 2,0,0,1,0",
    ),
  )
  with_tool(() => expect_csv("{arguments} --pace 1ms --shortcuts", rows))
}

test "with shortcuts, every server is replaced while users chat" with scenarios {
  arguments = "--servers 6 --rooms 90 --opens 30 --closes 0 --joins 5 --leaves 6 --messages 20000"
    + " --slack 10 --pace 20ms --loss 30 --seed 8 --shortcuts"
  rows = "11,80,26,26,54 10,0,26,26,28 9,8,26,26,10 8,7,17,27,0 7,25,25,27,0"
  with_tool(() => expect_csv(arguments, rows))
}
