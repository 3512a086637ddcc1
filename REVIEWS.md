# Reviews

## 2027-01-09, at 8f080e1

I found no wrong verdict, lost roll or panic. There are two small bugs, both in the layout on phones.

**Tried,** on the built page in Chromium:
- Two drills of 115 rolls, shared between two tabs, with reloads, 42 second steers, and gentle steering
  switched at random. Every map, verdict, suggestion, offer and score matched a model written apart
  from the page, and the save held the latest 100 rolls.
- Keys with the focus on the switch or behind a dialog, double taps, starting over, leaving in the
  middle of a roll and coming back, full and blocked storage, and a processor six times slower.
- The 17 screen sizes, with a mouse and with an emulated touch screen. No real phone was tried.

### Bugs

1. **On a small phone, the viewpoint tabs hide the truck after a jackknife.**
   - Input: a touch screen of 320 × 568, and a new drill. Pass situation 1. In situation 2, roll
     1 turn left for 5 m.
   - Right: she can see the truck folded against the trailer. The brief has the page show the rig and
     compare the result, and the bend is what went wrong.
   - Seen: as the rig stops, the tabs appear over the whole cab and part of the ring that marks the
     jackknife. They can't be moved, and cover the truck for most of the replay too. Beside the
     workshop, bent 25° right, 1 turn left for 4 m leaves all of the truck hidden. There, 69% of it is
     hidden at 360 × 640, 39% at 568 × 320, and 61% at 320 × 568 with a mouse.
2. **On a small touch screen held sideways, a second steer's call button is out of sight.**
   - Input: a touch screen of 568 × 320, and a new drill. Roll ½ turn left for 4 m, and tap "Line it up".
   - Right: every control is in sight. The ticket on lining up asks for that at every size that the
     page fits, and README.md counts this size among its 17.
   - Seen: "I'll call it as it rolls" is a blank sliver, with 31 of its 44 pixels cut off, until she
     scrolls the panel. With a mouse, it fits.

### For the owner to decide

README.md gives the first four as rules. I tried each, and each could hurt a driver.

- **Gentle steering can settle a mistake that she never put right.** With it off, jackknife in
  situation 5, which starts bent 16° and needs a whole turn. It returns as situation 8. Press G, and
  the bend becomes 4°, while the heading still says only "Back again, mirrored". A straight wheel now
  passes, and the situation doesn't return. This is README.md's open question.
- **A late driver is often told that she steers too much.** In situation 1, ½ turn left for 7 m is
  "Too much", though that steering passes at 2 to 4 m. Of the rolls that hold a workable steering too
  long, 87 of 182 are named so, and 42 of 92 with gentle steering (counted in my model). The explanation
  gives both cures, but Findings counts only "Too much".
- **A slow double click on "Roll back" is a call.** With "I'll call it as it rolls", two clicks a
  third of a second apart straighten at 1 m, though the browser reports a double click. With ½ turn left
  in situation 1, that's recorded as "Too early". Systems commonly allow half a second.
- **A reload erases a roll that's going wrong,** and sets the same situation again. That matters only
  if someone else relies on her findings.
- **With a full storage, the notice covers the main button on an upright phone.** At 390 × 844, "Your
  changes couldn't be saved on this device" stays over "Next situation" until she dismisses it. After
  that, later rolls go unsaved with no new notice.
