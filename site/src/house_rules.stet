// What members are asked to keep to. Each rule is also a ready-made reason for a mark.

pub table HouseRule | label: Str        | advice: Str {
  attack            | "Name-calling"    | "Argue with the idea, not the person."
  hate              | "Hate or threats" | "Nobody should feel unsafe here."
  privacy           | "Private details" | "Leave out other people's addresses and numbers."
  spam              | "Advertising"     | "This isn't the place to sell things."
}

pub fn HouseRule.reason(self) -> Text { "{@label}. {@advice}" }

pub view HouseRules() {
  <aside class="stack" aria-label="About this forum">
    <h2>"House rules"</h2>
    <dl>
      for rule in HouseRule.all {
        <dt>"No {rule.label.lower_ascii()}"</dt>
        <dd>{rule.advice}</dd>
      }
    </dl>
    <h2>"If you go too far"</h2>
    <p>
      "A moderator hides your post and " <mark>"marks the exact phrases"</mark>
      ". Delete them, and it's back at once. Reword it, and a moderator reads it first."
    </p>
  </aside>
}
