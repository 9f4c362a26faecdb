// What `approve` says, and when it refuses.
import server/scenarios { read_file, run_command, write_file }
import ./machine { expect_output, with_example }

test "an approval can't make up for missing evidence" with scenarios {
  with_example(() => {
    expect_output("p approve SW-1 SW-2 SYS-1 --by Ann", 0, """
      Approved SW-1, which is complete.
      Approved SW-2, which is incomplete.
        missing: a tagged test
      Approved SYS-1, which is incomplete.
        waiting for: SW-2

      """)
    expect run_command("p status").exit_code == 1
  })
}

test "a refused approval saves nothing" with scenarios {
  with_example(() => {
    expect run_command("p approve SW-1 SW-9 --by Ann").exit_code == 2
    expect run_command("p approve SW-1 --by=").exit_code == 2
    write_file("p/broken.py", "def f(:")
    result = run_command("p approve SW-1 --by Ann")
    expect result.exit_code == 2 and result.stderr.contains("broken.py can't be read")
    expect read_file("p/reviews.json") is none
    expect run_command("p --skip broken.py approve SW-1 --by Ann").exit_code == 0
  })
}
