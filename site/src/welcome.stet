// What a visitor sees: the idea, and the way in.
import ./sign_in { SignInForm }

pub view Welcome() {
  <div class="welcome">
    <div class="stack">
      <h1>"Dues we choose ourselves"</h1>
      <blockquote>
        <p lang="he" dir="rtl">"מֵאֵת כָּל־אִישׁ אֲשֶׁר יִדְּבֶנּוּ לִבּוֹ"</p>
        <p>
          "“From every person whose heart so moves them.” " <span class="muted">"Exodus 25:2"</span>
        </p>
      </blockquote>
      <Steps/>
    </div>
    <SignInForm/>
  </div>
}

pub view Steps() {
  <ol class="steps">
    <li>"Each household privately pledges what it can. Only the treasurer sees its figure."</li>
    <li>"When the round closes, everyone sees the total and the gap."</li>
    <li>"If we're short, those who said they could stretch are offered a share of the gap."</li>
    <li>"We go round again, until the budget is covered."</li>
  </ol>
}
