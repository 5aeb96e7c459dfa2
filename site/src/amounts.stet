// How amounts are shown and typed. They're all whole dollars.
import editing { Draft }
import locale
import ../../share/money { Dollars }

pub fn dollars(amount: Int) -> Text { locale.money(amount, "USD", decimals: 0) }

// Rounds down, so that a budget which is still short never reads as 100%.
pub fn percent(part: Int, whole: Int) -> Int {
  if whole > 0 { part * 100 / whole } else { 0 }
}

pub view DollarsInput(edit amount: Draft<Dollars>, ...input) {
  <span class="input">
    <span aria-hidden="true">"$"</span>
    <input inputmode="numeric" autocomplete="off" required value={edit @amount} .../>
  </span>
}
