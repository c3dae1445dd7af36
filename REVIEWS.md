# Reviews

## 2027-01-09, at 31492c0

**No bug found.** Six things below are for the owner to decide.

### What was tried

- **The dance, off the page:** about 2,400 pick-ups in random hoops, clothes, circles and sways, each beside the same dance left alone. They included narrow loops, and hoops circling as low as 40 cm. In about 1,850 settled dances, the list's word didn't flicker.
- **The built page, in Chromium:** Pick up by mouse, keyboard and double tap, at six phone sizes, and six random sessions with 86 pick-ups. No count dropped, and the hoops kept their order. Also a drag that ends off the stage, and a canceled move in the list.
- **Records and scores:** two tabs shrinking at once, full storage (the page warns), a full notebook, no worker, no network, and five hoops at the quickest tempo.
- **Not tried:** other browsers, a real phone, a screen reader, and the sound.

### For the owner to decide

Each was seen on the built page, worst first. "With Lilac down" means: open a fresh page, wait five seconds, set the tempo to 1, and wait ten more.

1. **Picking up one hoop can stop another for good.** With Lilac down, set the tempo to 3 and wait ten seconds. Set the coat and belt to 100% and wait five, and then the width to 12 cm and wait ten. Gold and Sky have 86 orbits each, and left alone they have 266 a minute later. Pick up Lilac instead, and Gold loses the beat within six seconds. A minute after the press Sky has 266 and Gold 105. Gold lies on Sky, reads "level at 112 cm", and has no button. The ticket says that the others "go on circling and counting". It isn't listed as a bug because the same three fail after Start over too: hoops that a belt presses together need a wider loop. It happened in about 1 of 80 pick-ups with loops of 4 to 13 cm.
2. **A hoop that's picked up can fall in a setting that would hold it.** With Lilac down, set the tempo to 1.3 and wait ten seconds. Set the coat and belt to 100% and wait five, and then the tempo to 0.7 and wait 15. Pick up Lilac: it makes one orbit and falls, three times out of three. After Start over, all three are still circling a minute later, with Lilac at 104 cm. The ticket asks for about 100 cm, which is below this belt's shelf. But it also wants the button to show "whether it would hold now", and here the player gets the wrong answer.
3. **A near miss of Pick up wipes the dance.** With Lilac down at 1280 × 720, click 3 pixels to the left of the button. That spot looks blank, but it's part of the checkbox's label. Lilac is unticked, and Gold's and Sky's counts go to 0.
4. **A full notebook drops the only record for a set of hoops, without a word** (under Limits in README.md). It fills sooner than it sounds, since each change of clothes in a run can add a line. Shrink once, for 5.4 cm. Then shrink Lilac alone from 5 cm seven times, nudging the belt eight times in each. The 5.4 cm line is gone, and with it "smallest yet" for Gold, Sky and Lilac.
5. **Smaller each time, pressed during a lift, sets every count to 0** (under Limits, which says the same of a drag). Pressed a second after Pick up, it took 30, 30 and 9 orbits to 0.
6. **In slow motion, a lift takes six seconds.** The ticket says "flying within three seconds", and README.md counts seconds of dancing.
