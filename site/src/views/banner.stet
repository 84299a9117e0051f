// The verdict in a sentence or two, or why there isn't one.
import icons { Icon }
import ../additions
import ../pitch
import ../remedies
import ../rules/verdict { Outcome, Verdict, outcome_of }
import ../van
import ../words

// This goes below the plan, since its height can change in the middle of a drag.
pub view Banner() {
  live message = current_message()

  <div class="banner {@message.tone}">
    <Icon name={@message.icon}/>
    <div role="status"><h2>{@message.headline}</h2><p>{@message.detail}</p></div>
    if pitch.verdict is some(verdict) { <Remedies verdict={verdict}/> }
  </div>
}

view Remedies(verdict: Verdict) {
  <div class="remedies">
    if not verdict.survey.puddles.is_empty() and additions.can_add_pole {
      <button class="small" on.click={remedies.prop_up_puddle()}>"Prop up a puddle"</button>
    }
    if not verdict.is_every_table_dry() {
      <button class="small" on.click={remedies.find_dry_spots()}>"Find dry spots"</button>
    }
    if not van.without_poles.is_empty() {
      <button class="small" on.click={remedies.use_my_poles()}>"Use my poles"</button>
    }
  </div>
}

data Message { tone: Literal, icon: icons.Drawing, headline: Text, detail: Text }

fn current_message() -> Message {
  if pitch.verdict is some(verdict) { return findings(verdict) }
  if pitch.obstacle is some(obstacle) {
    return Message {
      tone: "unknown",
      icon: icons.unlink,
      headline: words.no_verdict_headline(obstacle),
      detail: words.obstacle(obstacle),
    }
  }

  Message {
    tone: "unknown",
    icon: icons.hourglass,
    headline: words.no_verdict_yet,
    detail: words.still_settling,
  }
}

fn findings(verdict: Verdict) -> Message {
  outcome = outcome_of(verdict, van.can_make_pitch)
  of_kit = words.kit_faults(van.without_poles, van.misfit, van.pitch_size, pitch.plan)
  Message {
    tone: if outcome == :ready { "good" } else { "bad" },
    icon: icon_for(outcome),
    headline: words.headline(outcome, verdict, pitch.plan),
    detail: words.detail(outcome, verdict, pitch.plan, of_kit),
  }
}

table icon_for(outcome: Outcome) -> icons.Drawing {
  :ready                                        => icons.umbrella
  :beyond_kit or :no_room                       => icons.triangle_alert
  :puddle or :no_room_and_puddle or :threatened => icons.cloud_rain
}
