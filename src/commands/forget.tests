// Tests of `fogwatch forget`. The tests of add, repair and relearn also undo their own records.
import server/scenarios
import /src/main { output_of }
import ./sites { with_loma }

test "forgetting one of three short readings takes its net's case away" with scenarios {
  with_loma(() => {
    expect output_of("--history loma.json forget reading A 2026-06-14") == "Removed.\n"
    expect output_of("--history loma.json round") == """
      Inspection round, from readings up to 2026-06-14
      1. Check the mesh and gutter of B: about 40 L lost per foggy day
         B is at 60% of usual since 2026-05-29
      Short, but not yet for long enough to open a case: A

      """
  })
}
