// Examples of the bins and the reports for one wafer.
import server/scenarios { CommandResult, read_file, run_command }
import ./harness {
  command, header, one_conflict, plain_a, plain_map, plain_wafer, rows, with_files,
}

test "a merge with no conflicts saves its reports and exits with 0" with scenarios {
  with_files(plain_wafer, () => {
    expect run_command(command) == CommandResult {}
    expect rows("map") == ["0,0,1,pass,1,1", "1,0,2,hard_fail,2,3", "2,0,,untested,,"]
    expect rows("summary").has("all,,total,3") and rows("conflicts").is_empty()
    expect read_file("out/missing.csv") == "reason,stream,site,x,y\n"
  })
}

test "a merge with conflicts saves its reports and exits with 1" with scenarios {
  b = "{header}2,3,0,0,5\n2,1,1,0,8\n"
  with_files([("map", plain_map), ("a", plain_a), ("b", b)], () => {
    expect run_command(command) == CommandResult { exit_code: 1, stderr: one_conflict }

    expect rows("map") == ["0,0,1,pass,1,1", "1,0,8,contact,1,2", "2,0,,untested,,"]
    expect rows("conflicts") == ["0,0,outside_footprint,5,hard_fail,2,3,1,pass,1,1"]
  })
}

test "without --pass, no bin but 1 is good" with scenarios {
  numbers = List.filled_by(256, number => number).filter(number => number != 8)
  map = "x,y,site\n" + numbers.map(number => "{number},0,1\n").join("")
  a = header + numbers.map(number => "1,1,{number},0,{number}\n").join("")
  with_files([("map", map), ("a", a)], () => {
    expect run_command("--contact 8 --out out map a") == CommandResult {}
    expect rows("map").filter(row => not row.contains("hard_fail")) == ["1,0,1,pass,1,1"]
  })
}

test "--pass replaces the default of bin 1" with scenarios {
  with_files(plain_wafer, () => {
    expect run_command("--pass 2 --pass 3 {command}") == CommandResult {}
    expect rows("map") == ["0,0,1,hard_fail,1,1", "1,0,2,pass,2,3", "2,0,,untested,,"]
  })
}

test "every --pass and every --contact counts" with scenarios {
  a = "{header}1,1,0,0,1\n1,1,1,0,9\n1,2,1,0,2\n1,3,1,0,3\n"
  with_files([("map", "x,y,site\n0,0,1\n1,0,1\n"), ("a", a)], () => {
    expect run_command("--pass 2 --pass 3 --contact 8 --contact 9 --out out map a")
      == CommandResult { exit_code: 1, stderr: one_conflict }
    expect rows("map") == ["0,0,1,hard_fail,1,1", "1,0,2,pass,1,2"]
  })
}

test "columns are found by their names, so x and y aren't swapped" with scenarios {
  a = "bin,y,x,touchdown,site\r\n\r\n\"1\",-2,-1,1,0\r\n5,-1,-2,2,0\r\n"
  with_files([("map", "site,y,x\r\n0,-2,-1\r\n"), ("a", a)], () => {
    expect run_command("--contact 8 --out out map a")
      == CommandResult { exit_code: 1, stderr: one_conflict }
    expect rows("map") == ["-1,-2,1,pass,0,1"]
    expect rows("conflicts") == ["-2,-1,not_on_map,5,hard_fail,0,2,,,,"]
  })
}

test "the reports keep x and y, keep the dies in order and sort the sites" with scenarios {
  map = "x,y,site\n3,-2,10\n-2,3,9\n3,4,\n-2,3,10\n-2,-5,2\n"
  a = "{header}10,1,3,-2,1\n10,2,-2,3,1\n10,3,-2,-5,6\n"
  b = "{header}9,1,-2,3,12\n2,1,-2,-5,5\n2,2,4,3,1\n"
  with_files([("map", map), ("a", a), ("b", b)], () => {
    expect run_command(command).exit_code == 1
    expect rows("map") == [
      "3,-2,1,pass,10,1",
      "-2,3,12,hard_fail,9,1",
      "3,4,,untested,,",
      "-2,-5,5,hard_fail,2,1",
    ]
    expect rows("summary") == [
      "all,1,pass,1",
      "all,5,hard_fail,1",
      "all,12,hard_fail,1",
      "all,,untested,1",
      "all,,total,4",
      "2,5,hard_fail,1",
      "2,,total,1",
      "9,12,hard_fail,1",
      "9,,total,1",
      "10,1,pass,1",
      "10,,total,1",
    ]
    expect rows("conflicts") == [
      "4,3,not_on_map,1,pass,2,2,,,,",
      "-2,3,contradiction,1,pass,10,2,12,hard_fail,9,1",
      "-2,-5,outside_footprint,6,hard_fail,10,3,5,hard_fail,2,1",
    ]
  })
}

test "one site's results in two streams give the same reports in either order" with scenarios {
  // On each line, the two streams have the same site and touchdown. They differ only in y, then
  // only in x, and then only in the bin.
  a = "{header}1,1,7,5,1\n1,2,7,5,1\n1,3,0,0,6\n1,4,1,0,9\n"
  b = "{header}1,1,7,4,1\n1,2,6,5,1\n1,3,0,0,5\n1,4,1,0,8\n"
  with_files([("map", "x,y,site\n0,0,1\n1,0,1\n2,0,\n"), ("a", a), ("b", b)], () => {
    expect run_command("--contact 8 --contact 9 --out out map {each("a b", "b a")}").exit_code == 1
    expect rows("map") == ["0,0,5,hard_fail,1,3", "1,0,9,contact,1,4", "2,0,,untested,,"]
    expect rows("conflicts") == [
      "7,4,not_on_map,1,pass,1,1,,,,",
      "7,5,not_on_map,1,pass,1,1,,,,",
      "6,5,not_on_map,1,pass,1,2,,,,",
      "7,5,not_on_map,1,pass,1,2,,,,",
      "0,0,contradiction,6,hard_fail,1,3,5,hard_fail,1,3",
    ]
  })
}
