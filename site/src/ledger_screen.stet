// Every household's figures, round by round. For anyone but the treasurer the query is refused.
import icons { Icon }
import extra/data_table { DataTable, FilterOption }
import widgets/tabs
import ../../src/ledger { Entry, Ledger }
import ./amounts { dollars }
import ./layout { Shell }
import ./pledge_card { recorded_line }

view LedgerScreen(year: Int? = none, edit round: Size? = none) at "/pledges" in Shell {
  live found = await Server.ledger.of_round(year, @round)

  <title>"Pledges"</title>
  if @found is some(shown) {
    <header>
      <hgroup>
        <h1>"Pledges for {shown.year_name}"</h1>
        <p>
          if shown.total is some(total) {
            "Round {shown.round} closed with {dollars(total)} pledged."
          } else {
            "Round {shown.round} is open, so it has no total yet."
          }
          " Only a treasurer can see this page."
        </p>
      </hgroup>
      if shown.total is not none {
        <a class="button" href="/downloads/{shown.year}/{shown.round}" download>
          <Icon name={icons.download}/>"Download for billing"
        </a>
      }
    </header>
    <tabs.Tabs
      id="rounds"
      aria-label="Rounds"
      items={List.filled_by(shown.round_count, i => i + 1)}
      selected={shown.round}
      on.select={@round = Size.of(value)}
    >
      view label(number) { "Round {number}" }
    </tabs.Tabs>
    <tabs.Panel id="rounds"><Entries entries={shown.entries}/></tabs.Panel>
  } else {
    <div class="empty">
      <Icon name={icons.hand_coins}/>
      <h1>"No pledges yet"</h1>
      <p>"They'll be listed here once a round has opened."</p>
    </div>
  }
}

view Entries(entries: List<Entry>) {
  live statuses =
    ledger.Status.all.map(it => FilterOption { value: it.name, label: status_name(it) })
  live columns = [
    data_table.column("household", "Household"),
    data_table.column("status", "Answer", options: @statuses),
    data_table.column("amount", "Pledge"),
    data_table.column("change", "Change"),
    data_table.column("suggested", "Suggested"),
    data_table.column("stretch", "Can stretch", searchable: false),
    data_table.column("note", "Note", cell_class: "wrap"),
  ]
  live table = data_table.table(entries, it => it.id, @columns, default_sort: "household")

  <DataTable table={@table} label="Pledges" empty="Nobody pledged in this round.">
    view cell(entry, field) {
      match field {
        "status" => {
          <span
            class="status"
            class.success={entry.status is :answered | :recorded}
            class.warning={entry.status is :no_pledge}
          >
            {status_name(entry.status)}
          </span>
          if entry.recorded_by is some(by) { <small class="recorded">{recorded_line(by)}</small> }
        }
        "amount" => <strong>{entry.amount.map(dollars) else ""}</strong>
        "change" => "{signed(entry.change else 0)}"
        "suggested" => "{entry.suggested.map(dollars) else ""}"
        "stretch" => if entry.stretch is some(stretch) {
          if stretch is :can_stretch { "Yes" } else { "No" }
        }
        else => "{@table.cell_text(entry, field)}"
      }
    }
  </DataTable>
}

table status_name(status: ledger.Status) -> Str {
  :answered  => "Answered"
  :recorded  => "Recorded"
  :kept      => "Kept last pledge"
  :no_pledge => "No pledge"
}

fn signed(change: Int) -> Text {
  if change == 0 {
    ""
  } else {
    "{if change > 0 { "+" } else { "−" }}{dollars(change.abs())}"
  }
}
