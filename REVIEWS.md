# Reviews

## 2027-01-09, a second look, at 42fcc86

The code is the same as in the review below, whose two bugs are still open. I found no wrong verdict,
lost roll or panic, and one more small bug in the layout on phones.

**Tried,** on the built page in Chromium, where that review didn't look. No real phone was tried.
- 552 comparisons, in all 24 situations and after second steers, mixed with replays, scrubbing,
  viewpoints and Findings. The distance, bend, slider and ring matched a model that I wrote from the
  rules, and the save never changed.
- 32 calls in real time, by Space, Enter, mouse and finger. Each got the mark that the button named.
- A tab that's frozen, or left and then reached by Back, in each phase, while another tab rolls and
  works the switch. Storage wiped during a second steer, and a save in the older format.
- Sorting the log and changing its rolls, keys after erasing, and a double click or tap on "Finish the
  round". At 19 sizes, "Erase them" is never where "Start over" was.
- The target in the mirrors in all 24 situations, and from above in every yard at the 17 sizes.
- Modifier keys, Caps Lock, three other locales, high contrast and the equivalent of 400% zoom.
- The six second steers whose arrival is too brief to see. They hit, as README.md says and the owner
  has accepted.

### Bugs

1. **On a small phone, the readout covers the words that say which side is her right.**
   - Input: a screen of 320 × 568, with touch or a mouse, and a new drill. Go on to situation 4, the
     gateway, which is seen over the cab.
   - Right: she can read "← Your right" and "Your left →". This viewpoint swaps her left and right,
     and those labels are all that says so, in a drill that judges whether she steers the wrong way.
   - Seen: as she chooses, "Reversed" covers half of "← Your right", and it can't be read. "Your left →"
     still can. After the roll, pick "Over the cab": with touch, neither can be read (83% and 92% are
     covered). In that comparison, 83% of "← Your right" is also covered at 360 × 640, 375 × 667 and
     568 × 320.

### For the owner to decide

- **The coaching for "wrong way" can tell her to do what she's already doing.** In a new drill, always
  send the tail toward the target, with ½ turn for 3 m. Rolls 2, 5, 7 and 10 are "Wrong way", since the
  bend was already taking it there. Findings then says "You tend to steer the wrong way. Hold the bottom
  of the wheel, and move your hand the way you want the tail to go." That gives the very steering that
  failed. Each roll's own explanation mentions the bend, but Findings treats her as a driver who mixes
  up left and right.
- **Comparing by the arrow keys forgets the mark at the straight wheel.** In situation 1, pass with
  ¼ turn left for 6 m, and press right and then left. She's shown ¼ turn left for 1 m, which hits a cone,
  and not her own roll. It's rightly labeled, but she can't go along a row of the map.
- **In high contrast, the round's lights show only her misses.** With forced colors, the lights for a
  pass, the current roll and those to come are all invisible.

## 2027-01-09, at 8f080e1

I found no wrong verdict, lost roll or panic. There are two small bugs, both in the layout on phones.

**Tried,** on the built page in Chromium:
- Two drills of 115 rolls, shared between two tabs, with reloads, 42 second steers, and gentle steering
  switched at random. Every map, verdict, suggestion, offer and score matched a model written apart
  from the page, and the save held the latest 100 rolls.
- Keys with the focus on the switch or behind a dialog, double taps, starting over, leaving in the
  middle of a roll and coming back, full and blocked storage, and a processor six times slower.
- The 17 screen sizes, with a mouse and with an emulated touch screen. No real phone was tried.

### Bugs

1. **On a small phone, the viewpoint tabs hide the truck after a jackknife.**
   - Input: a touch screen of 320 × 568, and a new drill. Pass situation 1. In situation 2, roll
     1 turn left for 5 m.
   - Right: she can see the truck folded against the trailer. The brief has the page show the rig and
     compare the result, and the bend is what went wrong.
   - Seen: as the rig stops, the tabs appear over the whole cab and part of the ring that marks the
     jackknife. They can't be moved, and cover the truck for most of the replay too. Beside the
     workshop, bent 25° right, 1 turn left for 4 m leaves all of the truck hidden. There, 69% of it is
     hidden at 360 × 640, 39% at 568 × 320, and 61% at 320 × 568 with a mouse.
2. **On a small touch screen held sideways, a second steer's call button is out of sight.**
   - Input: a touch screen of 568 × 320, and a new drill. Roll ½ turn left for 4 m, and tap "Line it up".
   - Right: every control is in sight. The ticket on lining up asks for that at every size that the
     page fits, and README.md counts this size among its 17.
   - Seen: "I'll call it as it rolls" is a blank sliver, with 31 of its 44 pixels cut off, until she
     scrolls the panel. With a mouse, it fits.

### For the owner to decide

README.md gives the first four as rules. I tried each, and each could hurt a driver.

- **Gentle steering can settle a mistake that she never put right.** With it off, jackknife in
  situation 5, which starts bent 16° and needs a whole turn. It returns as situation 8. Press G, and
  the bend becomes 4°, while the heading still says only "Back again, mirrored". A straight wheel now
  passes, and the situation doesn't return. This is README.md's open question.
- **A late driver is often told that she steers too much.** In situation 1, ½ turn left for 7 m is
  "Too much", though that steering passes at 2 to 4 m. Of the rolls that hold a workable steering too
  long, 87 of 182 are named so, and 42 of 92 with gentle steering (counted in my model). The explanation
  gives both cures, but Findings counts only "Too much".
- **A slow double click on "Roll back" is a call.** With "I'll call it as it rolls", two clicks a
  third of a second apart straighten at 1 m, though the browser reports a double click. With ½ turn left
  in situation 1, that's recorded as "Too early". Systems commonly allow half a second.
- **A reload erases a roll that's going wrong,** and sets the same situation again. That matters only
  if someone else relies on her findings.
- **With a full storage, the notice covers the main button on an upright phone.** At 390 × 844, "Your
  changes couldn't be saved on this device" stays over "Next situation" until she dismisses it. After
  that, later rolls go unsaved with no new notice.
