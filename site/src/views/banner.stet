// The verdict in a sentence or two, or why there isn't one.
import icons { Icon }
import ../pitch
import ../rules/verdict { Verdict }
import ../words

pub view Banner() {
  <div class="banner" role="status">
    if pitch.verdict is some(verdict) {
      <Findings verdict={verdict}/>
    } else if pitch.canopy is :tangled(tangle) {
      <Message
        tone="bad"
        icon={icons.unlink}
        headline="No verdict: this can't be pitched"
        detail={words.tangle(tangle)}
      />
    } else if pitch.is_relaxing {
      <Message
        tone="waiting"
        icon={icons.hourglass}
        headline="No verdict yet"
        detail="The fabric is still settling."
      />
    } else {
      <Message
        tone="bad"
        icon={icons.wind}
        headline="No verdict"
        detail="The fabric didn't settle. Try moving a pole or a tie-down."
      />
    }
  </div>
}

view Findings(verdict: Verdict) {
  live is_dry = verdict.flagged_count() == 0 and verdict.survey.puddles.is_empty()

  <Message
    tone={if @is_dry { "good" } else { "bad" }}
    icon={if @is_dry { icons.umbrella } else { icons.cloud_rain }}
    headline={tables_sentence(verdict)}
    detail="{puddles_sentence(verdict)} {standing_sentence(verdict)}"
  />
}

view Message(tone: Literal, icon: icons.Drawing, headline: Str, detail: Str) {
  <div class="message {tone}">
    <Icon name={icon}/>
    <div><h2>{headline}</h2><p>{detail}</p></div>
  </div>
}

fn tables_sentence(verdict: Verdict) -> Text {
  var names = List<Text>()
  for i, threats in verdict.threats {
    if threats.is_flagged() { names.push(pitch.plan.tables[i].name) }
  }

  match names.size {
    0 if verdict.threats.is_empty() => "There are no tables to keep dry yet"
    0 => "Every table stays dry"
    1 => "{names[0]} is threatened"
    2 | 3 => "{words.list(names)} are threatened"
    else => "{names.size} of the {verdict.threats.size} tables are threatened"
  }
}

fn puddles_sentence(verdict: Verdict) -> Text {
  puddles = verdict.survey.puddles
  if puddles.is_empty() { return "All the rain runs off." }
  "Rain pools in {puddles.size.with_noun("puddle", "puddles")}, holding {words.liters(puddles.sum(puddle => puddle.liters))}."
}

fn standing_sentence(verdict: Verdict) -> Text {
  standing = verdict.standing_cells(pitch.plan.standing_height)
  "There's room to stand under {words.area(standing)} of the canopy's {words.area(verdict.survey.fates.size)}."
}
