// Every household's figures, round by round. For anyone but the treasurer the query is refused.
import calls { Seen }
import icons { Icon }
import extra/data_table { DataTable, FilterOption }
import widgets/dialog
import widgets/menus
import widgets/tabs
import ../../src/ledger { Entry, Ledger }
import ../../src/recording { Recorded }
import ../../src/shares { Stretch }
import ./amounts { dollars }
import ./layout { Shell }
import ./ledger_sums { Sums, change_shown }
import ./pledge_parts { recorded_line }
import ./record_dialog { RecordDialog, Subject }

view LedgerScreen(year: Int? = none, edit round: Size? = none) at "/pledges" in Shell {
  live found = await Server.ledger.of_round(year, @round)
  var subject: Subject? = none

  // This asks from here since the row's menu may go meanwhile, and they should still hear why.
  action take_back(household: Text, answer: Recorded) {
    skip if running

    if await dialog.confirm(
      "Take back the {dollars(answer.amount)} recorded for {household}?",
      detail: "It will have its last pledge of the year again, or none.",
      accept: "Take it back",
      is_destructive: true,
    ) {
      // allow(unchecked-edit): `answer` is what the question showed, and no refresh can change it.
      await Server.recording.take_back(Seen.of(answer))
    }
  }

  <title>"Pledges"</title>
  if @found is some(shown) {
    <header>
      <hgroup>
        <h1>"Pledges for {shown.year_name}"</h1>
        <p>
          if shown.total is some(total) {
            "Round {shown.round} closed with {dollars(total)} pledged."
          } else {
            "Round {shown.round} is open, so it has no total yet."
          }
          " Only a treasurer can see this page."
        </p>
      </hgroup>
      if year is none {
        <a class="button" href="/pledges/letters"><Icon name={icons.mail}/>"Letters to print"</a>
      }
      if shown.total is not none {
        <a class="button" href="/downloads/{shown.year}/{shown.round}" download>
          <Icon name={icons.download}/>"Download for billing"
        </a>
      }
    </header>
    <tabs.Tabs
      id="rounds"
      aria-label="Rounds"
      items={List.filled_by(shown.round_count, i => i + 1)}
      selected={shown.round}
      on.select={@round = Size.of(value)}
    >
      view label(number) { "Round {number}" }
    </tabs.Tabs>
    <tabs.Panel id="rounds">
      <Entries entries={shown.entries} is_open={shown.total is none}>
        view actions(entry) {
          <EntryMenu
            shown={shown}
            entry={entry}
            on.record={@subject = value}
            on.take_back={take_back(entry.household, value)}
          />
        }
      </Entries>
    </tabs.Panel>
  } else {
    <div class="empty">
      <Icon name={icons.hand_coins}/>
      <h1>"No pledges yet"</h1>
      <p>"They'll be listed here once a round has opened."</p>
    </div>
  }
  if @subject is some(subject) {
    <RecordDialog subject={subject} on.close={@subject = none}/>
  }
}

view Entries(entries: List<Entry>, is_open: Bool, actions: view(Entry)) {
  live statuses =
    ledger.Status.all.map(it => FilterOption { value: it.name, label: status_name(it) })
  live stretches = Stretch.all.map(it => FilterOption { value: it.name, label: stretch_name(it) })
  live columns = [
    data_table.column("household", "Household"),
    data_table.column("status", "Answer", options: @statuses),
    data_table.column("amount", "Pledge"),
    data_table.column("change", "Change"),
    data_table.column("suggested", "Suggested"),
    data_table.column("stretch", "Can stretch", options: @stretches, searchable: false),
    data_table.column("note", "Note", cell_class: "wrap"),
    data_table.actions_column("Actions"),
  ].filter(it => is_open or not it.is_actions)
  live table = data_table.table(entries, it => it.id, @columns, default_sort: "household")
  live sums =
    ledger_sums.add_up(@table.matching_rows(), @table.visible_columns.map(it => it.field), is_open)

  <DataTable table={@table} label="Pledges" empty="Nobody pledged in this round.">
    view cell(entry, field) {
      match field {
        "household" => {
          "{entry.household} "
          if entry.has_left { <span class="badge">"Left"</span> }
        }
        "status" => {
          <span
            class="status"
            class.success={entry.status is :answered | :recorded}
            class.warning={entry.status is :no_pledge}
          >
            {status_name(entry.status)}
          </span>
          if entry.recorded_by is some(by) { <small class="recorded">{recorded_line(by)}</small> }
        }
        "amount" => <strong>{entry.amount.map(dollars) else ""}</strong>
        "change" => "{change_shown(entry).map(signed) else ""}"
        "suggested" => "{entry.suggested.map(dollars) else ""}"
        "stretch" => if entry.stretch is some(stretch) { "{stretch_name(stretch)}" }
        "actions" => actions(entry)
        else => "{@table.cell_text(entry, field)}"
      }
    }
  </DataTable>
  if @sums is some(sums) { <SumsLine sums={sums} is_open={is_open}/> }
}

view SumsLine(sums: Sums, is_open: Bool) {
  <div class="sums" role="status">
    <div>{sums.households.with_noun("household", "households")}</div>
    if sums.amount is some(sum) { <div>"Pledge " <strong>{dollars(sum)}</strong></div> }
    if sums.change is some(sum) { <div>"Change " <strong>{signed(sum)}</strong></div> }
    if sums.suggested is some(sum) { <div>"Suggested " <strong>{dollars(sum)}</strong></div> }
    if is_open {
      <small class="muted">"Pledges are added up once the round has closed."</small>
    }
  </div>
}

// Every row offers recording, and the dialog says why if it isn't allowed.
view EntryMenu(shown: Ledger, entry: Entry, on.record: Subject, on.take_back: Recorded) {
  (household_id, year, round) = (entry.id, shown.year, Size(shown.round))

  <menus.Menu class="ghost icon small" aria-label="Actions for {entry.household}">
    view label() { <Icon name={icons.ellipsis}/> }
    <menus.MenuItem
      on.click={on.record(Subject { household_id, household: entry.household, year, round })}
    >
      if entry.status is :recorded { "Correct the answer" } else { "Record an answer" }
    </menus.MenuItem>
    if (entry.status, entry.amount, entry.recorded_by) is (:recorded, some(amount), some(by)) {
      <menus.MenuItem
        on.click={on.take_back(Recorded { household_id, year, round, amount, at: by.at })}
      >
        "Take back the answer"
      </menus.MenuItem>
    }
  </menus.Menu>
}

table status_name(status: ledger.Status) -> Str {
  :answered  => "Answered"
  :recorded  => "Recorded"
  :kept      => "Kept last pledge"
  :no_pledge => "No pledge"
}

table stretch_name(stretch: Stretch) -> Str {
  :can_stretch    => "Yes"
  :cannot_stretch => "No"
}

fn signed(change: Int) -> Text {
  if change == 0 {
    dollars(0)
  } else {
    "{if change > 0 { "+" } else { "−" }}{dollars(change.abs())}"
  }
}
