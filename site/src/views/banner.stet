// The verdict in a sentence or two, or why there isn't one.
import icons { Icon }
import ../additions
import ../pitch
import ../rules/threats { Status }
import ../rules/verdict { Verdict }
import ../van
import ../words

// This goes below the plan, since its height can change in the middle of a drag.
pub view Banner() {
  live message = current_message()

  <div class="banner {@message.tone}">
    <Icon name={@message.icon}/>
    <div role="status"><h2>{@message.headline}</h2><p>{@message.detail}</p></div>
    if pitch.verdict is some(verdict) { <Remedies verdict={verdict}/> }
  </div>
}

view Remedies(verdict: Verdict) {
  <div class="remedies">
    if not verdict.survey.puddles.is_empty() and additions.can_add_pole {
      <button class="small" on.click={additions.prop_up_puddle()}>"Prop up a puddle"</button>
    }
    if not verdict.is_every_table_dry() {
      <button class="small" on.click={additions.find_dry_spots()}>"Find dry spots"</button>
    }
    if not van.without_poles.is_empty() {
      <button class="small" on.click={additions.use_my_poles()}>"Use my poles"</button>
    }
  </div>
}

data Message { tone: Literal, icon: icons.Drawing, headline: Text, detail: Text }

fn current_message() -> Message {
  if pitch.verdict is some(verdict) { return findings(verdict) }
  headline = match pitch.canopy {
    :tangled(_) => "No verdict: this can't be pitched"
    :pitched(_) if pitch.is_relaxing => "No verdict yet"
    :pitched(_) => "No verdict"
  }

  Message {
    tone: "unknown",
    icon: if pitch.is_relaxing { icons.hourglass } else { icons.unlink },
    headline,
    detail: pitch.obstacle else "The fabric is still settling.",
  }
}

fn findings(verdict: Verdict) -> Message {
  (threatened, cramped) = (names_of(:threatened, verdict), names_of(:no_room, verdict))
  is_wet = not threatened.is_empty() or not verdict.survey.puddles.is_empty()
  is_only_the_kit = verdict.is_all_clear() and not van.can_make_pitch
  var details = kit_sentences() + [puddles_sentence(verdict), standing_sentence(verdict)]
  if not threatened.is_empty() and not cramped.is_empty() {
    details.insert(0, "{no_room_sentence(cramped)}.")
  }

  Message {
    tone: if verdict.is_all_clear() and van.can_make_pitch { "good" } else { "bad" },
    icon: if is_wet {
      icons.cloud_rain
    } else if cramped.is_empty() and van.can_make_pitch {
      icons.umbrella
    } else {
      icons.triangle_alert
    },
    headline: if is_only_the_kit {
      "Your kit can't make this pitch"
    } else {
      tables_sentence(threatened, cramped, verdict)
    },
    detail: details.join(" "),
  }
}

// Why the kit can't make the pitch, if it can't.
fn kit_sentences() -> List<Text> {
  var sentences = List<Text>()
  if not van.without_poles.is_empty() {
    sentences.push("No pole for {words.names_of(van.without_poles, pitch.plan)}.")
  }

  if van.misfit is some(sheet) { sentences.push(words.pitch_size(van.pitch_size, sheet)) }

  sentences
}

fn names_of(status: Status, verdict: Verdict) -> List<Text> {
  var names = List<Text>()
  for i, threats in verdict.threats {
    if threats.status() == status { names.push(pitch.plan.tables[i].name) }
  }

  names
}

fn tables_sentence(threatened: [Text], cramped: [Text], verdict: Verdict) -> Text {
  match threatened.size {
    0 if cramped.size > 3 => "{cramped.size} of the {verdict.threats.size} tables have no room"
    0 if not cramped.is_empty() => no_room_sentence(cramped)
    0 if verdict.threats.is_empty() => "There are no tables to keep dry yet"
    0 if verdict.survey.puddles.is_empty() => "Every table stays dry"
    0 => "No table is threatened, but the fabric holds water"
    1 => "{threatened[0]} is threatened"
    2 | 3 => "{words.list(threatened)} are threatened"
    else => "{threatened.size} of the {verdict.threats.size} tables are threatened"
  }
}

fn no_room_sentence(names: [Text]) -> Text {
  "{words.list(names)} {if names.size == 1 { "has" } else { "have" }} no room"
}

fn puddles_sentence(verdict: Verdict) -> Text {
  puddles = verdict.survey.puddles
  if puddles.is_empty() { return "All the rain runs off." }
  "Rain pools in {puddles.size.with_noun("puddle", "puddles")}, holding {words.liters(verdict.survey.liters())}."
}

fn standing_sentence(verdict: Verdict) -> Text {
  standing = verdict.standing_cells(pitch.plan.standing_height)
  "There's room to stand under {words.area(standing)} of the canopy's {words.area(verdict.survey.fates.size)}."
}
