// The picture, and the instruments that sit on it.
import icons { Icon }
import widgets/tabs
import ../keys
import ../pictures/cab_views { Mirrors, OverCab }
import ../pictures/plan { Plan }
import ../pictures/tracks { BoldTrack, Fan, Ghost, Harm, Ruler }
import ../rules/card { Viewpoint }
import ../rules/choice { Choice }
import ../rules/yard { steps_per_tenth }
import ../state/playback
import ../state/session
import ../state/viewpoints
import ../words

pub view Stage() {
  <section class="stage" aria-label="The yard">
    if viewpoints.can_choose {
      <tabs.Tabs
        id="viewpoints"
        class="viewpoints"
        aria-label="Viewpoint"
        items={Viewpoint.all}
        selected={viewpoints.current}
        on.select={viewpoints.choose(value)}
        on.keydown={
          keys.keep_arrows(event)
          keys.pass_on_space(event)
        }
      >
        view label(viewpoint) { {words.viewpoint_name(viewpoint)} }
      </tabs.Tabs>

      // The picture can take the focus, but isn't a control that Space would press.
      <tabs.Panel id="viewpoints" class="frame" on.keydown.space={keys.press(event)}>
        <Picture/>
      </tabs.Panel>
    } else {
      <p class="viewpoint">{words.viewpoint_name(viewpoints.current)}</p>
      <Picture/>
    }
    <div class="dashboard">
      <Instruments/>
      if session.phase == :reviewing { <Playback/> }
    </div>
  </section>
}

view Picture() {
  live yard = session.situation.yard

  <div class="frame">
    <p class="sr-only">{words.description(@yard)}</p>
    match viewpoints.current {
      :above => <FromAbove/>
      :cab => {
        <OverCab yard={@yard} pose={playback.pose}/>
        <p class="hand left">"← Your right"</p>
        <p class="hand right">"Your left →"</p>
      }
      :mirrors => <Mirrors yard={@yard} pose={playback.pose}/>
    }
  </div>
}

// The roll that's drawn in outline is hers while she looks at another, and otherwise the fix.
live outlined = if session.shown.choice != session.choice {
  some(session.choice)
} else {
  session.diagnosis?.fix
}

view FromAbove() {
  live yard = session.situation.yard

  <Plan yard={@yard} pose={playback.pose} turns={playback.wheel_turns}>
    view ground() {
      if session.phase == :reviewing {
        <Fan situation={session.situation}/>
      } else {
        <Ruler start={@yard.start} choice={session.choice}/>
      }
    }
    view overlay() {
      if session.phase != :reviewing { return }
      if @outlined is some(choice) { <Ghost roll={session.situation.roll(choice)}/> }
      <BoldTrack roll={session.shown}/>
      if playback.is_at_end { <Harm yard={@yard} roll={session.shown}/> }
    }
  </Plan>
  if session.phase == :reviewing { <Key/> }
}

view Key() {
  <ul class="key">
    <li class="line" class.passes={session.shown.passes()}>{name_in_key(session.shown.choice)}</li>
    if @outlined is some(choice) {
      <li class="dashes" class.passes={session.situation.roll(choice).passes()}>
        {name_in_key(choice)}
      </li>
    }
    <li class="thin">"The other choices"</li>
  </ul>
}

fn name_in_key(choice: Choice) -> Text {
  if choice == session.choice { "Your roll" } else { words.choice_name(choice) }
}

view Instruments() {
  <dl class="instruments">
    <div><dt>"Reversed"</dt><dd id="reversed">{words.distance(playback.position)}</dd></div>

    // From the cab, judging the bend is part of the drill.
    if viewpoints.current == :above or session.phase == :reviewing {
      <div>
        <dt>"Trailer bend"</dt><dd id="bend">{words.bend(playback.pose.bend_degrees())}</dd>
      </div>
    }
  </dl>
}

view Playback() {
  live last = session.shown.last_tenth()
  live nearest = (playback.position / F64(steps_per_tenth)).round().to_int_clamped()
  live tenth = if playback.is_at_end { @last } else { @nearest }

  <div class="playback">
    <button
      class="icon ghost"
      aria-label={if playback.is_playing { "Pause" } else { "Replay" }}
      on.click={playback.play_or_pause()}
    >
      <Icon name={if playback.is_playing { icons.pause } else { icons.play }}/>
    </button>
    <input
      type="range"
      aria-label="Point in the roll"
      aria-valuetext={words.distance(playback.position)}
      min="0"
      max={@last}
      value={@tenth}
      on.input={playback.seek(session.shown.step_at(value))}
      on.keydown={keys.keep_arrows(event)}
    />
  </div>
}
