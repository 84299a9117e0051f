// The weather, the lawn and the fabric that the verdict assumes.
import ../editor
import ../pitch
import ../rules/plan { Plan, Rain, Wind, highest_standing, lowest_standing }
import ../rules/rig { Tension }
import ../words
import ./slider { Slider }

pub view Conditions() {
  <section class="panel conditions" aria-label="Conditions">
    <div class="choices">
      <label>
        "Fabric"
        <select
          value={pitch.plan.rig.tension}
          on.change={editor.change(edited(it => it.rig.tension = value))}
        >
          for tension in Tension.all { <option value={tension.name}>{tension.label}</option> }
        </select>
      </label>
      <label>
        "Rainfall"
        <select value={pitch.plan.rain} on.change={editor.change(edited(it => it.rain = value))}>
          for rain in Rain.all { <option value={rain.name}>{rain.label}</option> }
        </select>
      </label>
      <label>
        "Wind"
        <select value={pitch.plan.wind} on.change={editor.change(edited(it => it.wind = value))}>
          for wind in Wind.all { <option value={wind.name}>{wind.label}</option> }
        </select>
      </label>
    </div>
    <Slider
      label="Lawn, across"
      least={-10}
      most={10}
      step={1}
      amount={pitch.plan.slope.to_right}
      reading={words.fall(pitch.plan.slope.to_right, "left", "right")}
      on.slide={editor.preview(edited(it => it.slope.to_right = value))}
    />
    <Slider
      label="Lawn, down"
      least={-10}
      most={10}
      step={1}
      amount={pitch.plan.slope.to_front}
      reading={words.fall(pitch.plan.slope.to_front, "top", "bottom")}
      on.slide={editor.preview(edited(it => it.slope.to_front = value))}
    />
    <Slider
      label="Room to stand"
      least={lowest_standing}
      most={highest_standing}
      step={10}
      amount={pitch.plan.standing_height}
      reading={words.meters(pitch.plan.standing_height)}
      on.slide={editor.preview(edited(it => it.standing_height = value))}
    />
  </section>
}

fn edited(make_change: fn(edit Plan)) -> Plan {
  var next = copy pitch.plan
  make_change(edit next)
  next
}
