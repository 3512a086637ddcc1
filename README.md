# Backing the Trailer

This is a reversing drill for a trainee car transporter driver, to use before she goes into the yard.
It sets her a few seconds of reversing at a time, and finds whether she steers the wrong way, too much
or too late. It's a web page with no server, and her progress stays in her browser.

## Drive a first situation

The page is written in Stet, and needs Node 22.15 or later to build. Run this from the project's top,
and open http://127.0.0.1:8080.

    stet run --watch

A new drill starts in "The cone box". The job is to get the trailer's striped tail into the green target.

1. Under "Turn the wheel", click the **½** on the left. In reverse, that sends the tail to your right.
2. Under "Straighten it after", leave **4 m** picked, and click **Roll back**. When the rig stops, you read:

       Passed
       ½ turn left for 4 m. Reached the target after 9.9 m.

3. Click any square in the map below that, to see how another choice would have ended.
4. The rig arrived bent by 31°, so click **Line it up**. Click the **½** on the right, **5 m** and **Roll back**:

       Lined up
       ½ turn right for 5 m. Reached the target after 5.7 m, with a bend of 9°.

5. Click **Next situation**. After ten of them, the page shows your findings.

The arrow keys and Space drive the rig too, and `?` lists the other keys.

## The words that the drill uses

- The **rig** is the truck and its trailer, and the **tail** is the trailer's last meter.
- The **bend** is the angle between the truck and the trailer. A **jackknife** is a bend of 60°.
- A **situation** is one of 8 yards with one of its 3 starting bends, and may be mirrored. Ten make a **round**.
- A **viewpoint** is from above, over the cab or in the door mirrors, from easiest to hardest.
- The **mark** is how far she reverses, from 1 to 8 m, before she **straightens**. That only centers the
  steering wheel, so a bend goes on growing afterward.
- A **call** picks the mark while the rig is moving, in place of planning it.
- A **choice** is an amount of steering and a mark. There are 49, and driving one is a **roll**.
- The **comparison** follows a roll, and its **map** shows how every choice would have ended.
- A **second steer** goes back to her mark and turns the wheel again, to arrive in line.
- **Gentle steering** stops the wheel at half a turn, which leaves 33 choices.
- **Findings** gives her score, a log of her rolls, and coaching for any **habit**. That's her commonest
  mistake, once she has made it twice.

## The rules

SPEC.md gives three that must always hold. Every situation has an answer among the offered choices, any
choice that reaches the target without a collision or jackknife passes, and the same start and steering
always give the same path. The rest are here, in the order in which a driver meets them.

### Opening the page

- The latest 100 rolls are kept, each with the verdict that it was given. "Start over" erases them, once
  she has said yes.
- A save that can't be read starts a new drill, with a notice that takes no focus and covers nothing. The
  old text isn't offered. The notice goes once a roll is saved or she starts over, which Findings offers
  even with no rolls. A page that already has her drill when the save is damaged goes on with no notice.
- Whenever she's choosing, every control is in sight without scrolling, unless that notice is showing.
  To make room, a phone leaves out the drawn wheel and the picture's key, and the sentence that sets the
  task gives way to the notice or to a situation that has come back. The smallest screens have buttons
  as low as 28 pixels, and drop the heading in a second steer. The very lowest never show that sentence.
- From above, the viewpoint tabs never cover the rig or the ring that marks a hit or a jackknife, and the
  picture stays still as they appear. Over the cab, nothing covers "← Your right" or "Your left →".

### Choosing

- Gentle steering starts off, and she can switch it only while she's choosing a first roll. Switching it
  on drops a whole turn that she had picked, and keeps any other pick and her mark. The map, the naming of
  mistakes and all that's suggested or offered then go by the 33 choices.
- The switch is saved apart from the drill, so it outlasts "Start over" and a damaged drill. It's off if
  its own save can't be read. Findings doesn't tell gentle rolls from the others.
- A roll keeps the choices that it set off with, through its comparison and its second steer. The switch
  shows those as the rig rolls, and is then hidden. A change in another tab takes effect at once if she's
  choosing a first roll, and otherwise at her next situation.
- One bend in each yard needs a whole turn. While the switch is on, the yard's next bend stands in for
  it, on the same side and from the same viewpoint. The bend that she drives is the one that's saved, and
  that returns if she mishandles it. Passing a stand-in settles a situation that had come back.

### Rolling

- A call straightens the wheel at the next whole meter. She gets the mark that the button names as she
  presses, or 8 m if she never calls. In the first half meter, the second half of a double click isn't a
  call, but a finger that's still down at 1 m is.
- Every first roll and second steer is judged at each centimeter, for up to 15 m. It stops as soon as the
  rig touches something, jackknifes or reaches the target, which count in that order in the same
  centimeter. The target is reached when the tail is wholly inside it, at any angle.
- Everything is judged as a rectangle. The rig is 2.5 m wide. The truck runs from 4.9 m ahead of the hitch
  to 0.8 m behind it, and the trailer from 1 m ahead to 10.5 m behind.
- A reload in the middle of a first roll saves nothing, and sets the same situation again. If several
  tabs roll one situation, only the first to finish counts.
- For 0.6 s after the rig stops by itself, "Next situation" and "Line it up" take no press, though L works.

### Comparing

- A mistake is "Wrong way" if nothing on her side passes and something on the other side does. Otherwise
  it's "Too much", "Too little", "Too late" or "Too early", by how it differs from the nearest choice that
  passes. One step of the wheel counts as 2.5 m, so being up to 2 m out is put down to timing.
- Where the other cure works too, the explanation adds it, and nothing else changes. After the wrong
  amount, that's the nearest mark at which her own steering passes, and the earlier on a tie. After bad
  timing, it's the nearest turn to her side that passes at her own mark, and the smaller on a tie. A
  straight wheel is on neither side.
- "Wrong way" adds "The bend was already taking it that way" if the steer starts bent by 1° or more, when
  rounded, toward the side that she sent the tail to.
- In the map, the arrow keys leave the straight wheel at the mark of the last turned choice that this
  comparison has shown, her own included, or else at 1 m. Up and down do nothing at the straight wheel.

### Lining up

- A roll lines up if it passes and its bend on arrival, rounded to whole degrees, is 10° or less.
- "Line it up" is offered after a first roll that was counted and didn't line up, if she turned the wheel,
  the rig rolled on past her mark, and some second steer lines it up. She gets one try. She may ignore the
  offer, or "Skip it" until the rig sets off.
- The second steer starts exactly where her roll was at her mark, and its distances count from there. The
  wheel isn't turned, and the mark starts as she planned it for the first roll. Only that first plan
  carries over to the next situation.
- It starts in the situation's viewpoint, which she may change. One that she picks stays for the comparison.
- Its result is "Lined up", "Passed, still bent" or a mistake, which is named as a first roll's is, from
  the choices that line up. Unless she lined up, "Watch what lines it up" plays the one that's suggested.
- It's saved with its roll when it ends, and changes no verdict, score, habit or later situation. Skipping
  it or reloading saves nothing, and goes on. If its roll is no longer saved, as when another tab has
  started over and even driven the same roll again, she's told that it wasn't counted.

### Going on

- A mishandled situation returns after two others, until it's passed. The wrong way brings it back
  mirrored, the wrong amount with another bend, and bad timing from a harder viewpoint. It gets another
  twist if it has just had that one, or if the timing was bad in the mirrors. Gentle steering may swap its
  bend as well, but never so as to set the very situation that she mishandled.
- The coaching for "Wrong way" goes by the first rolls in view that are named so. If more of them sent the
  tail away from the target's side, it's about holding the bottom of the wheel. If more sent it toward
  that side, it's about allowing for the bend. On a tie she gets both, in that order, as one habit.
- Findings counts the second steers that lined up among the rolls in view. The log has columns for second
  steers whenever one of those rolls has one.

## What's proved, and what's only tested

A proof covers every input, and a test only those that it tries. Here a step is one of the points, 1 cm
apart, at which a roll is judged.

**Every situation has an answer.** It's proved that a situation can't be set unless an offered choice
passes in it, because that's checked each time one is set. It's only tested that the check never refuses
one of the drill's own, and that gentle steering swaps a bend only where it needs a whole turn.

**A roll is judged fairly.** It's proved that a choice passes just when its tail is in the target at some
step, with no collision or jackknife up to then. A roll stops at the first step that gives it a reason to,
and its ending names what's so there. The geometry, the 60° and the length of a step are only tested. So
is that nothing falls between the steps of a first roll, and that no miss would pass by rolling further.

**The same choice gives the same path.** It's proved that a path depends on the start and the choice alone,
with or without gentle steering, and that a call never changes the part that's been driven. A call gets
the mark that the button is given to show, which is the next whole meter, up to 8 m. It's only tested that
the rig moves as the equations say, at any frame rate, and that a press is taken before the mark changes.

**A mistake is rightly named.** It's proved that a pass is never a mistake, that "Wrong way" is given just
as above, and that the suggested choice passes and differs from hers in the way that's named. That choice
is the nearest that doesn't steer to the other side, or after "Wrong way" the nearest to hers mirrored.
The other cure passes, is the nearest, and is found whenever there is one. The sentences are only tested,
by reading each back and doing as it says.

**A second steer gets what it earns.** It's proved that one can follow a first roll just when she turned
the wheel, the rig passed her mark, the roll didn't line up and some second steer would. She gets at most
one, and it starts exactly at her mark. It's "Lined up" just when it lines up, and a mistake just when it
doesn't pass. It's only tested that the button is there just then, and only for a roll that was counted.

**Gentle steering is gentle.** It's proved that a whole turn is then never offered, picked, rolled, compared
or suggested, and that a roll keeps the choices that it set off with. With it off, all 49 are offered and no
bend is swapped. It's only tested that the page is gentle just when the switch is on, in every tab.

**What's saved is what she drove.** It's proved that a roll's situation, steering and mark can't change once
she has given them and set off, and that until it ends, the roll that's picked to be drawn is her own. Its
record has the verdict that she watched it earn. Each roll that gets a verdict is handed over once to be
recorded, and nothing else is. Recording keeps the latest 100 unchanged and in order, and a second steer
is only added to a matching roll that has none. It's only tested that a roll gets its verdict as the rig
stops, that the save reads back, and what happens with several tabs or an old, damaged or full storage.

**Looking saves nothing.** It's proved that only a finished roll or second steer, the switch and "Start over"
write to the storage, and that "Start over" needs her yes. The switch writes only while she's choosing a
first roll. It's also proved that looking at the straight wheel keeps her place in the map. That the arrow
keys go on from that place is only tested.

**The drill follows her mistakes.** It's proved that a mistake puts the same yard third in line, mirrored,
differently bent or from a harder viewpoint, and that each recorded roll moves the line up by one. It's
proved that a habit is her commonest mistake, made at least twice, and that the commoner kind of wrong way
is picked for coaching. It's only tested which twist goes with which mistake, which side the target is on,
that Findings counts the right rolls, and that the coaching and the help are true of the rig.

**Nothing that the page draws or says is proved.** Page tests read back its words and figures, and measure
the drawings against the outlines that are judged, to 1 cm from above and 3 cm from the cab. They check
that every target can be seen over the cab, and at least half of it in the mirrors. The layout is tested
at 17 screen sizes from 320 pixels wide, each with a mouse and an emulated touch screen.

**The proofs rest on some things that are only tested.** They take the rig's motion, the geometry and the
yards as the code gives them, so tests compare the verdicts with a model that has its own figures and no
fixed step. They assume that Stet's runtime for pages, which is experimental, behaves as it's described.
They don't show that the controls pass on what she pressed, that the page keeps a roll until she moves on,
or that the advice on the screen is for her own roll. Nor do they show that saving does no more than
record a roll, so it isn't proved that only "Start over" can erase her rolls.

**Some things are checked as the page runs.** A choice has to be on offer whenever its roll is looked up. A
save has to have real choices, a mistake for just the rolls that failed, bends that suit their second
steers' results, and counts of at most a billion.

## Known limits

- The rig is a simple model whose tires never slip, and hasn't been compared with a real transporter.
- The page has only been tried in Chromium, and on no real phone. A double tap isn't tested, since the
  tests' browser counts each tap as a first one.
- An arrival or a touch that lasts less than 1 cm can go unseen. That changes no first roll's verdict and no
  offer in the drill's yards, but it does change 8 of the 10,878 unmirrored second steers. Six go on to a
  hit, and two are "Passed, still bent". rules/judging.tests names them.
- One roll can't always tell the amount of steering from its timing, so a driver who is very late can be
  told "Too much".
- Corners are drawn slightly round, which can leave a gap of about 6 cm at a hit. The truck is drawn with
  door mirrors, a round nose and a narrow chassis, none of which decides how a roll in the drill ends.
- On a touch screen of 800 × 600, the viewpoint tabs overlap the top of the picture's key.
- In high contrast, with forced colors, the round's lights show only her misses.
- With a full storage, the notice that her changes couldn't be saved covers the main button on an upright
  phone until she dismisses it. Later rolls then go unsaved with no new notice.
- If the browser's storage is wiped during a second steer, and the very same first roll is then driven in
  another tab, the second steer can be saved with that one.

## The code

    stet test       # checks the code and runs its tests
    stet prove      # proves its claims
    stet release    # writes the site to site/dist

The code is in site/src.

- rules/ has the rig, the yards, the judging and the drill, with their claims. drive.stet is one go at a
  situation, and its `aim` tells a first roll from a second steer.
- state/ has what the page keeps. session.stet has the situation on the screen. The files beside it have
  the save, the gentle setting, the rig's clock, the viewpoint, the dialogs and the main button's presses.
- screens/ has the views, and pictures/ draws the yard in SVG.
- words.stet puts results and advice into words, and keys.stet has the shortcuts.
- app.stet has the page's frame, and the claims about what any handler may save.

The top of site/style.css names each kind of screen that the styles tell apart.

A file's tests are beside it. Saving, gentle steering, second steers and the whole page's screen sizes
each span several files, and have their tests at the top of site/src. The page tests share their helpers
in driving.tests and measuring.tests.

The page uses Stet's look, icons, dialog, tabs, shortcuts and data_table. The map of choices is a grid of
buttons and not a data_table, since it has no records to sort or filter, and its straight column is a
single cell. The notice of a lost save isn't one of the toasts, since they sit where the main button is.
