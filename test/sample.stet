// A few values that a script stores before it strains the server, and that have to stay readable.
import net
import ./harness { exchange, expect_reply }

// Leaves `main` at 150 with the pipeline `p`, and `churn` at 120 with `loader`.
pub fn load(port: net.Port) {
  _ = exchange(port, [
    """
      REGISTER p
      WRITE ann plan 100 gold
      PROGRESS p 150
      CREATE churn
      IN churn REGISTER loader
      IN churn WRITE ann left 110 no
      IN churn PROGRESS loader 120

      """,
  ])
}

pub fn check_join(port: net.Port) {
  rows = "ann churn left 110 no\nann main plan 100 gold\nbob churn left none\nbob main plan none\n"
  expect_reply(port, "a join", "JOIN 120 ann,bob churn left main plan\n", "OK 4\n{rows}")
}
