// The congregations that tests share. Each is set up inside `play`, on a server with no data.
import server/scenarios { TestClient }
import ./helpers {
  add_household, at_limit, close_round, invited, open_round, pledge, record_for, start_year,
  stretching,
}

// The budget is $10,000, and the first round is open. Ann has pledged $1,000 and Cy $3,000, and
// they can stretch. Bo has pledged $4,000, and can't.
pub fn three_pledges() -> (TestClient, TestClient, TestClient) {
  (ann, bo, cy) = (invited("ann").0, invited("bo").0, invited("cy").0)
  start_year(10_000)
  open_round()
  pledge(ann, stretching(1_000))
  pledge(bo, at_limit(4_000))
  pledge(cy, stretching(3_000))
  (ann, bo, cy)
}

// The budget is $10,000, and the first round is open. Adler and Baum can sign in, and Cohen and
// Dorf have nobody.
pub fn four_households() -> (TestClient, TestClient) {
  (adler, baum) = (invited("adler").0, invited("baum").0)
  for name in ["dorf", "cohen"] { _ = add_household(name) }
  start_year(10_000)
  open_round()
  (adler, baum)
}

// The same, once all four have answered. That comes to $8,500.
pub fn four_answers() -> (TestClient, TestClient) {
  (adler, baum) = four_households()
  pledge(adler, stretching(1_000))
  pledge(baum, at_limit(4_000))
  record_for("cohen", stretching(3_000))
  record_for("dorf", at_limit(500))
  (adler, baum)
}

// Round 1 has closed with four answers, and Eisen has said nothing. Returns Adler, Baum and Eisen.
pub fn five_households() -> (TestClient, TestClient, TestClient) {
  ((adler, baum), (eisen, _)) = (four_answers(), invited("eisen"))
  close_round()
  (adler, baum, eisen)
}

// The same, with a rabbi.
pub fn whole_congregation() -> (TestClient, TestClient, TestClient) {
  _ = invited("rabbi", :rabbi)
  five_households()
}
