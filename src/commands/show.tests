// Tests of `fogwatch show`.
import server/scenarios
import /src/main { output_of }
import ./sites { with_loma }

test "show gives each period's liters, what was expected and the verdict" with scenarios {
  with_loma(() => {
    expect output_of("--history loma.json show a") == """
      From        To          Liters  Expected  Yield  Verdict
      2026-05-01  2026-05-05     400                   still learning
      2026-05-05  2026-05-09     400                   still learning
      2026-05-09  2026-05-13     400                   still learning
      2026-05-13  2026-05-17     400                   still learning
      2026-05-17  2026-05-21   400.5       400   100%  usual
      2026-05-21  2026-05-25     320       400    80%  a little low
      2026-05-25  2026-05-29      20        20         too little fog to tell
      2026-05-29  2026-06-02     160       400    40%  short
      2026-06-02  2026-06-06   >=300       400         only a minimum is known
      2026-06-06  2026-06-10     160       400    40%  short
      2026-06-10  2026-06-14     160       400    40%  short

      """
  })
}
