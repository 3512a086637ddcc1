// The two decisions: how to turn the wheel, and when to straighten it.
import icons { Icon }
import ../rules/aim { most_bend_in_line }
import ../rules/choice { last_mark }
import ../state/gentle
import ../state/playback
import ../state/session
import ../words

pub view Controls() {
  live is_locked = session.phase != :choosing

  match session.aim {
    :pass => <p class="task">
      "Reverse the trailer's striped tail into the green target, without hitting anything or jackknifing."
    </p>
    :line_up => <p class="aim" role="status">
      <b>"Second steer."</b>
      " The aim is to arrive in line, with a bend of {most_bend_in_line}° or less."
    </p>
  }
  <Wheel turns={playback.wheel_turns}/>
  <fieldset disabled={@is_locked}>
    <legend>"Turn the wheel"</legend>
    <div class="steps">
      if session.aim == :pass { <GentleSwitch/> }
      for steering in session.range.steps() {
        <Step
          aria-label={words.steering_name(steering)}
          aria-pressed={session.steering == steering}
          on.pick={session.steer(steering)}
        >
          {words.amount(steering)}
        </Step>
      }
    </div>
    <div class="ends" aria-hidden="true">
      <span><Icon name={icons.rotate_ccw}/>"Turns left"</span>
      <span>"Turns right"<Icon name={icons.rotate_cw}/></span>
    </div>
  </fieldset>
  <fieldset disabled={@is_locked or session.steering == :straight}>
    <legend>"Straighten it after"</legend>
    <div class="steps">
      for mark in 1..=last_mark {
        <Step aria-pressed={session.mark == mark} on.pick={session.plan(mark)}>
          "{mark}"<small>" m"</small>
        </Step>
      }
    </div>
    <Step class="call" aria-pressed={session.planned_mark is none} on.pick={session.plan(none)}>
      "I'll call it as it rolls"
    </Step>
  </fieldset>
}

// It hands on the focus as a Step does, but only once it has changed, or the change can be lost.
view GentleSwitch() {
  var is_by_pointer = false

  <label class="gentle">
    "Gentle steering"
    <input
      type="checkbox"
      role="switch"
      checked={session.range == :gentle}
      on.click={@is_by_pointer = event.click_count > 0 and not event.touch}
      on.change={
        gentle.switch(checked)
        if @is_by_pointer { Window.focus("go") }
      }
    />
  </label>
}

// After a click with the pointer, Space should roll the rig and not press the same button again.
view Step(on.pick, children: view(), ...button) {
  <button
    on.click={
      on.pick()
      if event.click_count > 0 and not event.touch { Window.focus("go") }
    }
    ...
  >
    children()
  </button>
}

// A whole turn leaves a wheel looking as it did, so an arc shows how far it has gone.
view Wheel(turns: F64) {
  <svg class="wheel" viewBox="-60 -60 120 120" aria-hidden="true">
    <circle class="dial" r="56"/>
    <circle
      class="swept"
      r="56"
      pathLength="1"
      transform="scale({if turns < 0.0 { -1 } else { 1 }} 1) rotate(-90)"
      style.stroke-dashoffset="{1.0 - turns.abs()}"
    />
    <g class="spinning" style.rotate="{turns * 360.0}deg">
      <path class="spokes" d="M -40 -7 Q 0 -17 40 -7 V 5 Q 12 6 7 40 H -7 Q -12 6 -40 5 Z"/>
      <circle class="rim" r="42"/>
      <circle class="hub" cy="1" r="9"/>
      <path class="top-mark" d="M -4 -42 H 4"/>
    </g>
  </svg>
}
