// Every choice and how it ends, with the steering across and the marks down.
import icons { Icon }
import ../rules/choice { last_mark }
import ../rules/results { result_in }
import ../rules/yard { Ending, Roll }
import ../state/session
import ../words

pub view ChoiceMap() {
  live rolls = session.situation.rolls

  <section aria-label="Every choice">
    <h3>
      {words.answer_count(session.situation.answers().size, @rolls.size, session.aim)}
      " " <small>"Pick one to compare."</small>
    </h3>
    <div class="map">
      for steering in session.range.steps() {
        <span
          class="label"
          aria-hidden="true"
          style.grid-column="{session.range.place_of(steering) + 2}"
          style.grid-row="1"
        >
          {words.short_steering_name(steering)}
        </span>
      }
      for mark in 1..=last_mark {
        <span class="label" aria-hidden="true" style.grid-column="1" style.grid-row="{mark + 1}">
          "{mark} m"
        </span>
      }
      for roll in @rolls key roll.choice { <Cell roll={roll}/> }
    </div>
    <ul class="legend" aria-hidden="true">
      match session.aim {
        :pass => <li class="passes"><Symbol ending={:reached}/>"Passes"</li>
        :line_up => {
          <li class="passes"><Symbol ending={:reached} is_lined_up={true}/>"Lines up"</li>
          <li class="passes bent"><Symbol ending={:reached}/>"Passes"</li>
        }
      }
      <li><Symbol ending={:collided(:cone)}/>"Hits"</li>
      <li><Symbol ending={:jackknifed}/>"Jackknifes"</li>
      <li><Symbol ending={:missed}/>"Misses"</li>
    </ul>
    <p class="showing" role="status">
      if session.shown.choice != session.choice { {words.summary(session.shown, session.aim)} }
    </p>
  </section>
}

view Cell(roll: Roll) {
  live is_hers = roll.choice == session.choice

  // The map doesn't name mistakes, so only a pass has to be judged.
  live result = if roll.passes() { some(result_in(session.situation, roll.choice)) } else { none }
  live ending = words.result_in_map(roll.ending, @result)

  <button
    class="cell plain"
    class.passes={roll.passes()}
    class.bent={@result is some(:still_bent(_))}
    class.hers={@is_hers}
    style.grid-column="{session.range.place_of(roll.choice.steering) + 2}"
    style.grid-row-start="{roll.choice.mark + 1}"
    style.grid-row-end="span {if roll.choice.steering == :straight { last_mark } else { 1 }}"
    aria-label="{words.choice_name(roll.choice)}: {@ending}{if @is_hers { " (yours)" } else { "" }}"
    aria-pressed={roll.choice == session.shown.choice}
    tabindex={if roll.choice == session.shown.choice { 0 } else { -1 }}
    on.click={session.compare(roll.choice)}
  >
    if @is_hers {
      "You"
    } else {
      <Symbol ending={roll.ending} is_lined_up={@result is some(:lined_up(_))}/>
    }
  </button>
}

view Symbol(ending: Ending, is_lined_up: Bool = false) {
  <Icon
    name={match ending {
      :reached if is_lined_up => icons.check_check
      :reached => icons.check
      :collided(_) => icons.x
      :jackknifed => icons.zap
      :missed => icons.minus
    }}
  />
}
