// The findings: which mistake she makes most, and from where.
import widgets/dialog
import widgets/tabs
import ../keys
import ../rules/card { Viewpoint }
import ../rules/diagnosis { Fault }
import ../rules/drill { Attempt, round_size }
import ../rules/findings { Score, habits, lining_up, score, times }
import ../state/save
import ../state/session
import ../words
import ./log { Log }

type Scope = latest_round | everything

pub view Report(on.close) {
  var scope = Scope.latest_round
  live all = save.drill.attempts
  live round = (@all.last()?.turn else 0) / round_size
  live attempts = if @scope == :everything { @all } else { save.drill.round(@round) }

  <dialog.Dialog class="report" aria-label="Your findings" on.close={on.close()}>
    <header>
      <h2>"Your findings"</h2>
      <button
        class="primary"
        autofocus
        on.click={on.close()}
        on.keydown={keys.ignore_if_held(event)}
      >
        "Keep practicing"
      </button>
    </header>
    if @all.is_empty() {
      <p class="empty">
        "After a few rolls, this will show whether you steer the wrong way, too much or too late."
      </p>
    } else if @round == 0 {
      <Findings attempts={@attempts}/>
    } else {
      <tabs.Tabs
        id="scopes"
        aria-label="Which rolls"
        items={Scope.all}
        selected={@scope}
        on.select={@scope = value}
      >
        view label(it) {
          if it == :everything { "Last {@all.size} rolls" } else { "Round {@round + 1}" }
        }
      </tabs.Tabs>
      <tabs.Panel id="scopes"><Findings attempts={@attempts}/></tabs.Panel>
    }
    if not @all.is_empty() or save.is_lost {
      <button
        class="ghost danger erase"
        on.click={if await confirm_erasing() { session.start_over() }}
      >
        "Start over"
      </button>
    }
  </dialog.Dialog>
}

fn confirm_erasing() -> Bool {
  await dialog.confirm(
    "Start over?",
    detail: "This erases your rolls and findings.",
    accept: "Erase them",
    is_destructive: true,
  )
}

view Findings(attempts: List<Attempt>) {
  live overall = score(attempts)
  live seconds = lining_up(attempts)

  <div class="findings">
    <div class="summary">
      <p class="score"><b>"{@overall.passed}"</b>" of {@overall.total} passed"</p>
      <div><Habits attempts={attempts}/></div>
    </div>
    <p class="seconds">
      <b>"Second steers:"</b>
      if @seconds.total == 0 {
        " none tried"
      } else {
        " {@seconds.lined_up} of {@seconds.total} lined up"
      }
    </p>
    <div class="charts">
      <section>
        <h3>"Mistakes"</h3>
        for fault in Fault.all {
          count = times(attempts, fault)
          <Bar
            label={words.fault_name(fault)}
            part={count}
            whole={@overall.total - @overall.passed}
            figure="{count}"
          />
        }
      </section>
      <section class="passes">
        <h3>"Passes"</h3>
        for viewpoint in Viewpoint.all {
          <ScoreBar
            label={words.viewpoint_name(viewpoint)}
            of={score(attempts.filter(it => it.card.viewpoint == viewpoint))}
          />
        }
        for is_right in [false, true] {
          <ScoreBar
            label="Target on the {words.side(is_right)}"
            of={score(attempts.filter(it => it.card.is_target_on_right() == is_right))}
          />
        }
      </section>
    </div>
    <Log attempts={attempts}/>
  </div>
}

view Habits(attempts: List<Attempt>) {
  live found = habits(attempts)

  for fault in @found {
    <h3 class="habit">{words.habit(fault)}</h3>
    for advice in words.coaching(fault, attempts) { <p>{advice}</p> }
  }
  if attempts.all(attempt => attempt.passes()) {
    <h3 class="habit">"No mistakes."</h3>
    <p>"Every roll reached its target."</p>
  } else if @found.is_empty() {
    <h3 class="habit">"No habit shows yet."</h3>
    <p>"You haven't made the same kind of mistake twice."</p>
  }
}

view ScoreBar(label: Str, of: Score) {
  live figure = if of.total == 0 { "not tried" } else { "{of.passed} of {of.total}" }

  <Bar label={label} part={of.passed} whole={of.total} figure={@figure}/>
}

view Bar(label: Str, part: Int, whole: Int, figure: Str) {
  <div class="bar">
    <span>{label}</span>
    <span class="trough">
      <span class="fill" style.width="{part * 100 / max(whole, 1)}%"></span>
    </span>
    <span class="figure">{figure}</span>
  </div>
}
