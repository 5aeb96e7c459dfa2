// The amount, stretch and note fields, which a household's form and the treasurer's share.
import editing { Draft }
import ../../src/shares { Figures }
import ./amounts { DollarsInput, dollars }

// Who is filling them in.
pub type Writer = household | treasurer

data Words { amount: Text, question: Text, at_limit: Text, note: Text }

fn words_for(writer: Writer) -> Words {
  match writer {
    :household => Words {
      amount: "Our pledge for the year",
      question: "If we're short, could you stretch further?",
      at_limit: "No, this is our limit",
      note: "A note for the treasurer (optional)",
    }
    :treasurer => Words {
      amount: "Their pledge for the year",
      question: "If we're short, could they stretch further?",
      at_limit: "No, this is their limit",
      note: "A note, which they can read (optional)",
    }
  }
}

// The treasurer is copying an answer down, so starts in the first field. A household is making up
// its mind, so gets a monthly figure and larger choices.
pub view AnswerFields(edit figures: Draft<Figures?>, writer: Writer) {
  words = words_for(writer)

  <div>
    <label>
      {words.amount}
      <DollarsInput
        aria-label={words.amount}
        amount={edit @figures.amount}
        autofocus={writer is :treasurer}
      />
      if writer is :household and @figures.amount.value() is some(amount) and amount >= 12 {
        <small>"That's about {dollars((amount + 6) / 12)} a month."</small>
      }
    </label>
  </div>
  <fieldset class.choices={writer is :household}>
    <legend>{words.question}</legend>
    <label>
      <input
        type="radio"
        name="stretch"
        value="can_stretch"
        required
        checked={edit @figures.stretch}
      />
      "Yes, suggest a new figure"
    </label>
    <label>
      <input
        type="radio"
        name="stretch"
        value="cannot_stretch"
        required
        checked={edit @figures.stretch}
      />
      {words.at_limit}
    </label>
  </fieldset>
  <div><label>{words.note} <textarea value={edit @figures.note}></textarea></label></div>
}
