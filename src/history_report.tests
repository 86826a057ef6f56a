import server/scenarios { run_command, write_file }
import ./main { printed_lines, with_tool }

test "history shows each animal that had a tag, and how each mating failed" with scenarios {
  with_tool(() => {
    write_file(
      "x",
      """
        date,sow,event,piglets,to,boar
        2026-01-01,7,entry,,,
        2026-01-11,7,mating,,,Duke
        2026-02-10,7,mating,,,Earl
        2026-03-10,7,check-pregnant,,,
        2026-04-01,7,abortion,,,
        2026-04-11,7,removal,,,
        2026-06-01,7,entry,,,
        2026-09-20,7,mating,,,
        """,
    )
    expect run_command("history x --on 2026-10-01") == printed_lines("""
      Cycle histories, as of 2026-10-01, by the default ranges

      Sow 7 (animal 1 of 2 with this tag)
           2026-01-01  entered the herd (line 2)
        Cycle 1
           2026-01-11  mated to Duke (line 3)
                       = failed: returned to heat after 30 days, outside 18 to 24 days
           2026-02-10  mated to Earl (line 4)
           2026-03-10  checked pregnant (line 5)
           2026-04-01  aborted (line 6)
                       = failed: aborted
           2026-04-11  left the herd (line 7)
        Idle for 100 days: 60 aborted or lost the pregnancy; 30 returned to heat; 10 entry to first mating
      Sow 7 (animal 2 of 2 with this tag)
           2026-06-01  entered the herd (line 8)
        Cycle 1
           2026-09-20  mated (line 9)
                       = not checked yet, 11 days after mating
        Idle for 111 days: 111 entry to first mating
      """)
  })
}
