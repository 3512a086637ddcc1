# Backing the Trailer

A reversing drill for a trainee car transporter driver. It sets a few seconds of reversing at a
time, and finds whether she steers the wrong way, too much or too late.

Look at the rig from above, over the cab or in the door mirrors. Turn the wheel, and either pick how
far to reverse before straightening or call it as the rig rolls. The page then names any mistake,
and shows how all 49 choices would have ended. Ten situations make a round, which ends with your
findings. The latest 100 rolls are kept in the browser. The arrow keys and Space do it all, and `?`
lists the other keys.

    stet run --watch    # serves it at http://127.0.0.1:8080
    stet test           # checks the code and runs its tests
    stet prove          # proves its claims
    stet release        # writes the site to site/dist

It's written in Stet, whose pages are experimental. It needs Node 22.15 or later to build, and has
only been tried in Chromium. The rig is a simple model whose tires never slip, and it hasn't been
compared with a real transporter.

## What the brief left open

- **Straightening** puts the steering wheel back in the center. It doesn't line the truck up with
  the trailer, so a bend goes on growing afterward.
- **The target is reached** when the trailer's last meter is wholly inside it, at any angle. A
  **jackknife** is a bend of 60°. A roll ends after 15 m at the most.
- **A roll is judged at every centimeter** of reversing, and stops as soon as it reaches the target,
  touches something or jackknifes. So an arrival or a touch that lasts less than 1 cm can go unseen,
  and harm in the same centimeter as the arrival counts first. Neither changes a verdict in the
  drill's own yards. A saved roll keeps the verdict that it was given.
- **"From the cab's direction"** is two viewpoints: looking back over the cab, and the mirrors.
- **A mistake is named** by comparing it with the nearest choice that passes. Where either less
  wheel or an earlier mark would do, being up to 2 m out counts as timing. "Too little" and "too
  early" are named too, so that those mistakes aren't forced into one of the brief's three.
- **A mishandled situation returns** after two others, until it's passed. The wrong way brings it
  back mirrored, the wrong amount with another bend, and bad timing from a harder viewpoint. It gets
  another twist if it has just had that one, or if it's already in the mirrors.

## The rules, and how each is kept

| Rule | Proved | Only tested |
|-|-|-|
| Every situation has an answer among the offered choices. | A yard can't become a situation unless an offered choice passes in it. That's checked each time one is set. | That the check never refuses one of the drill's own yards. The test tries all 48. |
| Any choice that reaches the target without a collision or jackknife passes. | A choice passes if and only if its tail is in the target at one of the roll's steps, with no collision or jackknife at any step up to then. | That the steps are 1 cm apart and cover 15 m. That nothing falls between them in the drill's yards, where every roll is compared with a model that has no fixed step, or with its mirror image. The geometry of touching and being inside, and that no miss would pass by rolling further. |
| The same start and steering always give the same path. | A path depends on the start and the choice alone, and the yard only decides where it stops. Calling the mark during a roll doesn't change the part that's been driven. | That the rig moves as a real one's equations say, and that the picture ends in the same place at different frame rates. |
| A mishandled situation returns, changed. | Recording a mistake puts the same layout third in line, either mirrored, differently bent or from a harder viewpoint. Recording any attempt moves the line up by one. | That a new bend needs a new answer, and that the line survives a reload. |
| The finding is fair. | A pass gets no fault. "Wrong way" is given just when no choice on her side passes and one on the other side does. The suggested choice passes, and differs from hers in the way that's named. A habit is a mistake that she has made at least twice, and no less than any other. | That the suggestion is the nearest, and that the finding matches what the trailer really did. |

Nothing that the page draws or says is proved. Page tests read back its figures, verdicts and
drawings, and cover the keyboard, two tabs at once, damaged or full storage and a phone's screen.
Other tests check that every target can be seen over the cab, and at least half of it in the
mirrors.

## The code

It's all in site/src.

- rules/ has the rig, the yards, the judging and the drill, with their claims.
- session.stet has the page's state, keys.stet its shortcuts and words.stet its wording.
- pictures/ draws the yard in SVG, from above and in perspective.
- screens/ has the views.

The page uses Stet's look, icons, dialog, tabs, shortcuts and data_table. The map of choices is a
grid of buttons and not a data_table, since it has no records to sort or filter, and its straight
column is a single cell.
