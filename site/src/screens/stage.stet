// The picture, and the instruments that sit on it.
import ../pictures/plan { Plan }
import ../session
import ../words

pub view Stage() {
  <section class="stage" aria-label="The yard">
    <Plan yard={session.situation.yard} pose={session.pose} turns={session.turns}/>
    <dl class="instruments">
      <div><dt>"Reversed"</dt><dd id="reversed">{words.distance(session.position)}</dd></div>
      <div><dt>"Trailer bend"</dt><dd id="bend">{words.bend(session.pose.bend_degrees())}</dd></div>
    </dl>
  </section>
}
