import widgets/dialog
import widgets/shortcuts
import ../keys
import ../rules/aim { most_bend_in_line }
import ../rules/choice { last_mark }
import ../rules/rig { jackknife_degrees }

pub view Help(on.close) {
  <dialog.Dialog class="help" aria-label="How it works" on.close={on.close()}>
    <header>
      <h2>"How it works"</h2>
      <button class="primary" autofocus on.click={on.close()}>"Got it"</button>
    </header>
    <div class="parts">
      <section>
        <h3>"The drill"</h3>
        <p>
          "Turn the wheel, and say how far to reverse before it goes back to the center. The rig then "
          "keeps rolling until it gets there, hits something, jackknifes or has gone 15 m."
        </p>
        <p>
          "You can also call it as the rig rolls. A call takes effect at the next whole meter. With "
          "no call, the wheel straightens at {last_mark} m."
        </p>
        <p>
          "Any choice passes if the whole striped tail gets into the target, with no collision and no "
          "bend of {jackknife_degrees}°. There's always at least one that does."
        </p>
        <p>
          "One roll can't always tell the amount of steering from its timing. Where changing either "
          "one would have worked, you're told both."
        </p>
        <h3>"Lining up"</h3>
        <p>
          "Turning the trailer in is only half of it. A roll lines up if it passes, and arrives with a "
          "bend of {most_bend_in_line}° or less."
        </p>
        <p>
          "If yours was counted and didn't, “Line it up” is offered when you turned the wheel, the rig "
          "rolled on past your mark, and a second steer from there can line it up. You get one try, "
          "and may ignore it or skip it. It doesn't change your score, or what comes next."
        </p>
        <h3>"Gentle steering"</h3>
        <p>
          "A whole turn soon jackknifes the rig, so beginners are often told to stop at half a turn. "
          "The switch above the wheel's steps leaves whole turns out of your choices, the map and the "
          "advice. You can change it while you're choosing a first roll, and it's remembered."
        </p>
        <p>
          "A situation that can't be done with half a turn or less starts with another bend instead."
        </p>
        <h3>"Three things about trailers"</h3>
        <ul>
          <li>"Steer left, and the tail goes to your right."</li>
          <li>"To take a bend out, steer toward the side that the trailer is on."</li>
          <li>"A straight wheel doesn't hold a bend. In reverse, it grows by itself."</li>
        </ul>
        <p class="muted">
          "This is a simple model for practice. Your own rig will answer differently."
        </p>
      </section>
      <section>
        <h3>"Keys"</h3>
        <shortcuts.Sheet commands={keys.commands}/>
      </section>
    </div>
  </dialog.Dialog>
}
