# Backing the Trailer

A reversing drill for a trainee car transporter driver. It sets a few seconds of reversing at a
time, and finds whether she steers the wrong way, too much or too late.

Look at the rig from above, over the cab or in the door mirrors. Turn the wheel, and either pick how
far to reverse before straightening or call it as the rig rolls. The page then names any mistake,
and shows how all 49 choices would have ended, or the 33 that "Gentle steering" leaves. Where a second
steer could bring the truck in line, it offers one. Ten situations make a round, which ends with your
findings. The latest 100 rolls are kept in the browser. The arrow keys and Space drive the rig, and
`?` lists the other keys.

    stet run --watch    # serves it at http://127.0.0.1:8080
    stet test           # checks the code and runs its tests
    stet prove          # proves its claims
    stet release        # writes the site to site/dist

It's written in Stet, whose pages are experimental. It needs Node 22.15 or later to build, and has
only been tried in Chromium. The rig is a simple model whose tires never slip, and it hasn't been
compared with a real transporter.

## Known limits

- **With a full storage,** the notice that her changes couldn't be saved covers the main button on an
  upright phone until she dismisses it. Later rolls then go unsaved with no new notice.
- **In high contrast,** with forced colors, the round's lights show only her misses.

## Rules that the brief doesn't give

- **Straightening** puts the steering wheel back in the center. It doesn't line the truck up with
  the trailer, so a bend goes on growing afterward.
- **A call** straightens the wheel at the next whole meter, so that her roll is one of the offered
  choices. The button names that mark, from "Straighten at 1 m" to "Straighten at 8 m", and she gets
  the one that it names as she presses. With no call, the wheel straightens at 8 m. In the first half
  meter, the second half of a double click isn't a call. A second click after that is one, and so is
  a finger that's still down at 1 m.
- **The target is reached** when the trailer's last meter is wholly inside it, at any angle and with
  any bend short of a jackknife. A **jackknife** is a bend of 60°. A roll ends after 15 m at the most.
- **Whenever she's choosing, every control is in sight** without scrolling, unless the notice of a lost
  save is showing. To make room, the smallest screens have buttons as low as 28 pixels. The sentence
  that sets the task goes on the very lowest, and on any phone when a situation has come back.
- **A roll is judged at every centimeter** of reversing, and stops as soon as it reaches the target,
  touches something or jackknifes. So an arrival or a touch that lasts less than 1 cm can go unseen,
  and harm in the same centimeter as the arrival counts first. Neither changes a first roll's
  verdict in the drill's own yards. A saved roll keeps the verdict that it was given.
- **Everything is judged as a rectangle.** The rig is 2.5 m wide. The truck runs from 4.9 m ahead of
  the hitch to 0.8 m behind it, and the trailer from 1 m ahead to 10.5 m behind. The pictures show
  those same outlines, with two exceptions. Corners are drawn slightly round, which can leave a gap
  of about 6 cm at a hit. And the truck is drawn with door mirrors, a round nose and a narrow
  chassis, none of which decides how a roll in the drill ends.
- **A hit comes before a jackknife** if both happen in the same centimeter.
- **"From the cab's direction"** is two viewpoints: looking back over the cab, and the mirrors.
- **From above, the viewpoint tabs never cover the rig** or the ring that marks the harm. Their room
  is kept while they're away too, so the picture stays still as a roll ends.
- **Over the cab, nothing covers "← Your right" or "Your left →".** On a narrow screen, the readout's
  two figures sit side by side to leave them room.
- **A mistake is named** by comparing it with the nearest choice that passes. Where either less
  wheel or an earlier mark would do, being up to 2 m out counts as timing. "Too little" and "too
  early" are named too, so that those mistakes aren't forced into one of the brief's three.
- **One roll can't always tell the amount of steering from its timing,** so a driver who is very
  late can be told "Too much". Where the other cure works too, the explanation says so. That doesn't
  change the finding, "Watch what works", the way the situation returns or what's saved.
  - After "Too much" or "Too little", it gives the mark nearest to hers at which her own steering
    passes, and the earlier on a tie.
  - After "Too late" or "Too early", it gives the turn to the same side, nearest to hers, that passes
    at her own mark, and the smaller on a tie. A straight wheel is on neither side.
  - Nothing is added after a pass or "Wrong way".
- **"Wrong way" says why the tail needed no help,** with "The bend was already taking it that way",
  where the steer starts bent by 1° or more, when rounded, toward the side that she sent the tail to.
- **The coaching for "Wrong way"** goes by the first rolls in view that are named so. If more of them
  sent the tail away from the target's side, it's about holding the bottom of the wheel. If more sent
  it toward that side, it's about allowing for the bend. On a tie she gets both, in that order. It's
  one habit either way.
- **A mishandled situation returns** after two others, until it's passed. The wrong way brings it
  back mirrored, the wrong amount with another bend, and bad timing from a harder viewpoint. It gets
  another twist if it has just had that one, or if it's already in the mirrors.
- **In a comparison, the arrow keys keep her place.** They leave the straight wheel at the mark of the
  last turned choice that was shown in that comparison, her own included, or at 1 m if there was none.
  Up and down do nothing at the straight wheel.
- **A reload in the middle of a first roll** records nothing, and sets the same situation again.
- **A save that can't be read** starts a new drill, with a notice that says so. The notice takes no
  focus and covers nothing, and it goes once a roll is saved or she starts over. The old text isn't
  offered. While it shows, Findings has "Start over" even with no rolls, and on a phone it takes the
  place of the sentence that sets the task. A page that already has her drill when the save is
  damaged goes on with it, and shows no notice.

## Lining up

- **A roll lines up** if it passes and its bend on arrival, rounded to whole degrees, is 10° or less.
- **"Line it up" is offered,** with the key L, after a first roll that was counted and didn't line
  up, if she turned the wheel, the rig rolled on past her mark, and some second steer lines it up.
  She gets one try, and may ignore it. Like "Next situation", the button takes no press in the 0.6 s
  after the rig stops by itself, though L does.
- **The second steer** starts exactly where her own roll was at her mark, with the same choices.
  The marks, "Reversed" and the 15 m count from there. It starts in the situation's viewpoint, which
  she may change at any time, and one that she picks stays for the comparison.
  On the smallest screens, the situation's heading gives way to its controls.
- **She chooses afresh.** The wheel isn't turned, and the mark starts as she planned it for the first
  roll. That plan, and not the second steer's, is the one that carries over to the next situation.
- **It's judged at every centimeter,** as a first roll is. That's a known limit: it changes no offer,
  but it does change 8 of the 10,878 second steers in the unmirrored yards. In six, the tail is in
  the target for less than 1 cm, which goes unseen, so they go on to a hit. In two, the bend passes
  10.5° in the last centimeter, so they're "Passed, still bent". rules/judging.tests names them.
- **"Skip it"** saves nothing, and goes on to the next situation or the round's findings. It's there
  until the rig sets off.
- **Its result** is "Lined up", "Passed, still bent" or a mistake. A mistake is named and explained
  as a first roll's is, but only the choices that line up count as working. Unless she lined up,
  "Watch what lines it up" plays the one that those rules suggest.
- **It's saved with its roll** when it ends, and dropped with it. It changes no verdict, finding,
  score or habit, and doesn't affect which situations come next. A reload before it ends saves
  nothing, and sets the next situation.
- **If its roll is no longer saved,** she's told that it wasn't counted. That's so once another tab
  has started over, even if the very same roll has been driven there since. The save counts restarts
  to tell the two apart, so it can't if the browser's storage was wiped instead.
- **Findings** counts the second steers that lined up among the rolls in view. The log has columns
  for their choices and results whenever one of those rolls has a second steer.

## Gentle steering

- **The switch,** with the key G, starts off. While it's on, the wheel stops at half a turn, which
  leaves five steps and 33 choices. The map, the tracks, the naming of mistakes and all that's
  suggested go by those alone. A start and a choice have the same path and ending either way.
- **She can change it only while she's choosing a first roll.** That spends no turn and changes no
  saved roll. Switching on drops a whole turn that she had picked, and keeps any other pick and her
  mark. The switch is locked as the rig rolls, and isn't shown in a comparison or a second steer.
- **A roll keeps the steps that it set off with,** through its comparison and its second steer, and
  its locked switch shows those. A change in another tab takes effect at once if she's choosing a
  first roll, and otherwise at her next situation.
- **It's saved apart from the drill,** so it outlasts a reload, "Start over" and a damaged drill. It's
  off if it was never saved or can't be read. Findings doesn't tell gentle rolls from the others.
- **A situation that needs a whole turn is set with its yard's next bend,** on the same side and from
  the same viewpoint. Switching off before she rolls brings the first bend back. The roll is saved
  with the bend that she drove, and that's the one that returns if she mishandles it.
  - One of each yard's three bends is like that, so a gentle driver meets 16 of the 24 situations.
  - Passing the stand-in settles a situation that had come back.
  - A situation that comes back "with a different bend" still never has the one that she mishandled.
  - One that she mishandled with the switch off can come back with another bend as well as its twist.
- **"Line it up" is offered** only if one of the 33 lines it up.

## The rules, and how each is kept

Here a choice is one of those on offer: 49, or 33 with gentle steering. A step is one of the points,
1 cm apart, at which a roll is judged.

| Rule | Proved | Only tested |
|-|-|-|
| Every situation has an answer among the offered choices. | A situation can't be set unless a choice passes in it. That's checked each time one is set. | That the check never refuses one of the drill's 24 situations, mirrored or not, with gentle steering on or off. That gentle steering swaps a bend only where it needs a whole turn. |
| Any choice that reaches the target without a collision or jackknife passes. | A choice passes if and only if its tail is in the target at one of the roll's steps, with no collision or jackknife at any step up to then. | That the steps are 1 cm apart and cover 15 m. That nothing falls between them in the drill's yards, where every first roll is compared with a model that has no fixed step, or with its mirror image. The geometry of touching and being inside, and that no miss would pass by rolling further. |
| A failure is rightly named. | A roll stops at the first step where there's a reason to. "Hit" names a kind of thing that the rig touches there. "Jackknifed" means that it's bent too far and touches nothing. "Missed" means that nothing stopped it in all 1,500 steps. | The geometry, the 60°, and the words and symbols that the page uses for each ending. |
| The same start and steering always give the same path. | A path depends on the start and the choice alone, and the yard only decides where it stops. Calling the mark during a roll doesn't change the part that's been driven. | That the rig moves as a real one's equations say, and that the picture ends in the same place at different frame rates. |
| A call straightens at the mark that the button names. | When a call is taken, the roll gets the mark that the button is given to show. A call's mark is the first whole meter at or after the step that it's made at, from 1 m to 8 m. | That the button shows that mark, that the step is where the rig is drawn, and that a press by a key, the mouse or a finger is taken before the mark changes. |
| A mishandled situation returns, changed. | Recording a mistake puts the same yard third in line, either mirrored, differently bent or from a harder viewpoint. Recording any roll moves the line up by one. Even if gentle steering swaps its bend, it differs from the situation that she has just mishandled. | Which twist goes with which mistake, that the page shows the twist, that a new bend needs a new answer, and that the line survives a reload. |
| The finding is fair. | A pass is never a mistake. "Wrong way" is given just when no choice on her side passes and one on the other side does. The suggested choice passes, and differs from hers in the way that's named. After the wrong way, it's the one on the other side that's nearest to the mirror image of hers. Otherwise it's the nearest that doesn't steer to the other side, where one notch of the wheel counts as 2.5 m. Being up to 2 m out counts as timing. A habit is a mistake that she has made at least twice, and at least as often as any other. | That a first roll's finding matches what the trailer really did. That Findings counts the right rolls for a round. |
| The coaching for "Wrong way" fits her rolls. | Her wrong-way rolls are split by whether they sent the tail toward the target's side or away, and the commoner kind is picked, or both on a tie. A kind that she never made is never picked alone. | That Findings splits the rolls in view, and shows the coaching for what's picked. Which side the target is on. That after any one wrong-way roll in the drill, doing as she's coached steers the way that works. |
| A choice that "also works" does pass. | The other cure is one of the passing choices, and steers to her side. It keeps her steering after the wrong amount, and her mark after bad timing. It's the nearest, with ties as given above, and there's one whenever such a choice passes. A pass and "Wrong way" have none. | That the sentence names that cure. Every sentence in the unmirrored yards is read back and rolled. That the longest explanation is in sight without scrolling, at 17 screen sizes. |
| What's saved is the roll that she drove. | During a roll, its situation, its steering and any mark that she has given can't change. Its record has that situation and choice, and the verdict that they earn, which is also true of the roll that she watched. Every roll that's given a verdict is handed over to be recorded, and nothing else ever is. | That a roll gets its verdict when the rig stops. That of several tabs on one situation, only the first to finish counts. |
| "Line it up" is offered only when a choice does line up. | A second steer can follow a first roll just when she turned the wheel, nothing had stopped the rig by her mark, the roll didn't line up, and some second steer would. It starts in the same yard, exactly where the rig was at her mark. She gets at most one for each roll. | That the button and L are there just then, and only for a roll that was counted. That the rig is drawn at that start. Every offer in the unmirrored yards is compared with the model that has no fixed step. |
| A second steer gets the result that it earns. | It's "Lined up" just when it passes with a bend that rounds to 10° or less, and a mistake just when it doesn't pass. The mistake is found as a first roll's is, from the choices that line up. If she never calls it, it's still judged where she saw it end. | The words, the map and "Watch what lines it up". The explanation of every mistake in the unmirrored yards is checked against the choices that line up. That the offer, the controls and the longest explanation are in sight at 17 screen sizes. |
| A second steer is saved once, with its own roll, and changes nothing else. | Only a second steer that has just ended is recorded. It's added to a saved roll that matches its first roll and has no second steer yet. Adding it changes nothing else in the drill. Taking the offer and skipping it can't write to the storage. | That it's refused after "Start over" even if the very same roll has been driven since, and that she's told of a refusal. The findings and the log. That a save from before second steers still opens. |
| With gentle steering, a whole turn is never offered, rolled or suggested. | The choices are just those of half a turn or less. She can't have a whole turn picked, rolling or shown for comparison, and neither the suggested choice nor the other cure is one. | That the wheel, the map, the tracks and the words show those, and that the page is gentle just when the switch is on. Every gentle answer and offer in the unmirrored yards is compared with the model that has no fixed step, and every explanation is read back. |
| Gentle steering changes no roll. | From the same start, a choice has the very same path and ending under either setting. The start itself differs in the 8 situations whose bend is swapped. A roll keeps the choices that it set off with, through its comparison and its second steer. Switching on drops a whole turn that she had picked, and leaves the rest of her choice alone. The switch saves nothing unless she's choosing a first roll. With it off, all 49 choices are offered and no bend is swapped. | That the switch leaves the saved drill alone, outlasts a reload and "Start over", and is followed by other tabs. G, and that the switch is in sight and takes a tap at 17 screen sizes. |
| Looking at other choices saves nothing. | Comparing, replaying, scrubbing and changing the viewpoint can't write to the storage. A roll is handed over to be recorded just once, so a replay that runs to its end records nothing. | |
| The arrow keys keep her place in the map. | Her place is the mark of the turned choice that's shown, and looking at the straight wheel leaves it as it was. After a straight roll of her own, it's 1 m until she picks another. | That the arrows go on from that place, and that each comparison starts with her own roll. |
| The latest 100 rolls are kept. | Recording a roll adds it to the earlier ones, and keeps the latest 100 unchanged and in order. Only saving a roll, saving a second steer, starting over and the gentle steering switch write to the storage, and "Start over" needs her yes. | That the save reads back. That a damaged one starts a new drill, and when its notice comes and goes. |
| What she sees is what's judged. | Until a roll is over, the roll that's picked to be drawn is her own. | All of the drawing. The rig, the target and every obstacle are measured against their outlines, to 1 cm from above in Chromium, and to 3 cm in the models that are seen from the cab. Every hit by the truck is drawn touching, to 4 cm. |
| The advice is true of the rig. | Nothing. | The tests do what the coaching and the help say, and see where the trailer goes. The explanation of every mistake in the unmirrored yards is checked against the choices that pass. Where a first roll's says that the bend was already taking the tail that way, a straight wheel does. |

**Where the proofs stop.** They take the rig's motion, bend and outlines, touching, being inside and each
situation's yard as the code gives them, so a slip in those would change the claims too. That's why the
model with no fixed step has its own figures for the rig and its own geometry. The claims about the
page assume that Stet's runtime for pages, which is experimental, behaves as it's described.

Several of the rules also rely on these, which are only tested:

- The buttons and keys pass on what she pressed.
- The page doesn't drop a roll, its comparison or its second steer before she moves on or starts over,
  as it might when another tab saves or works the switch.
- The finding and the advice on the screen are worked out for her own roll, and agree with the save.
- Saving a roll or a second steer does no more than record it, and the browser then holds it. So it
  isn't proved that only "Start over" can erase her rolls.

**Checked at run time.** A situation is checked to have an answer each time it's set, and a choice is
checked to be on offer whenever its roll is looked up. A save is checked as it's read. It may only have
choices among the 49, a mistake for just the rolls that failed, a second steer's bend that suits its
result, and counts of rolls, new situations and restarts that are at most a billion.

Nothing that the page draws or says is proved. Page tests read back its figures, verdicts and
drawings, and cover the keyboard, several tabs at once, damaged or full storage and screens from 320
pixels wide, upright and sideways. Other tests check that every target can be seen over the cab, and
at least half of it in the mirrors. A double click is tested, but a double tap isn't, since the tests'
browser counts each tap as a first one.

The 17 screen sizes are each tested with a mouse and with an emulated touch screen, but no real phone
has been tried. Those tests show that the controls are in sight, that no two labels over the cab overlap,
and that from above nothing covers the outermost targets. They also show that the tabs stay above a line
which neither the rig nor its ring crosses, in any first roll or second steer.

## The code

It's all in site/src.

- rules/ has the rig, the yards, the judging, lining up, the drill and one go at a card, with their
  claims.
- session.stet has the page's state, keys.stet its shortcuts and words.stet its wording.
- app.stet has the page's frame, and the claims about what any handler may save.
- pictures/ draws the yard in SVG, from above and in perspective.
- screens/ has the views.

The page uses Stet's look, icons, dialog, tabs, shortcuts and data_table. The map of choices is a
grid of buttons and not a data_table, since it has no records to sort or filter, and its straight
column is a single cell. The notice of a lost save isn't one of the toasts, since they sit in the
corner where the main button is.
