# Reviews

## 2027-01-09, at 31492c0

**No bug found.** Six things below are for the owner to decide.

### What was tried

- **The dance, off the page:** about 2,400 pick-ups in random hoops, clothes, circles and sways, each beside the same dance left alone. They included narrow loops, and hoops circling as low as 40 cm. In about 1,850 settled dances, the list's word didn't flicker.
- **The built page, in Chromium:** Pick up by mouse, keyboard and double tap, at six phone sizes, and six random sessions with 86 pick-ups. No count dropped, and the hoops kept their order. Also a drag that ends off the stage, and a canceled move in the list.
- **Records and scores:** two tabs shrinking at once, full storage (the page warns), a full notebook, no worker, no network, and five hoops at the quickest tempo.
- **Not tried:** other browsers, a real phone, a screen reader, and the sound.

### For the owner to decide

Each was seen on the built page, worst first. "With Lilac down" means: open a fresh page, wait five seconds, set the tempo to 1, and wait ten more.

1. **Picking up one hoop can stop another for good.** With Lilac down, set the tempo to 3 and wait ten seconds. Set the coat and belt to 100% and wait five, and then the width to 12 cm and wait ten. Gold and Sky have 86 orbits each, and left alone they have 266 a minute later. Pick up Lilac instead, and Gold loses the beat within six seconds. A minute after the press Sky has 266 and Gold 105. Gold lies on Sky, reads "level at 112 cm", and has no button. The ticket says that the others "go on circling and counting". It isn't listed as a bug because the same three fail after Start over too: hoops that a belt presses together need a wider loop. It happened in about 1 of 80 pick-ups with loops of 4 to 13 cm.
2. **A hoop that's picked up can fall in a setting that would hold it.** With Lilac down, set the tempo to 1.3 and wait ten seconds. Set the coat and belt to 100% and wait five, and then the tempo to 0.7 and wait 15. Pick up Lilac: it makes one orbit and falls, three times out of three. After Start over, all three are still circling a minute later, with Lilac at 104 cm. The ticket asks for about 100 cm, which is below this belt's shelf. But it also wants the button to show "whether it would hold now", and here the player gets the wrong answer.
3. **A near miss of Pick up wipes the dance.** With Lilac down at 1280 × 720, click 3 pixels to the left of the button. That spot looks blank, but it's part of the checkbox's label. Lilac is unticked, and Gold's and Sky's counts go to 0.
4. **A full notebook drops the only record for a set of hoops, without a word** (under Limits in README.md). It fills sooner than it sounds, since each change of clothes in a run can add a line. Shrink once, for 5.4 cm. Then shrink Lilac alone from 5 cm seven times, nudging the belt eight times in each. The 5.4 cm line is gone, and with it "smallest yet" for Gold, Sky and Lilac.
5. **Smaller each time, pressed during a lift, sets every count to 0** (under Limits, which says the same of a drag). Pressed a second after Pick up, it took 30, 30 and 9 orbits to 0.
6. **In slow motion, a lift takes six seconds.** The ticket says "flying within three seconds", and README.md counts seconds of dancing.

## 2027-01-09, second review, at ea5170c

**One bug found, a small one.** Four more things are for the owner to decide. This review left Pick up alone.

### What was tried

- **Off the page:** every lesson and dare, begun at 85 moments in each of ten earlier dances, and all kept their hoops up. About 13,000 drags, in ovals, squares, figures of eight and circles of uneven speed. Shrinking in 216 settings, with each record then held, and started afresh. The chart's bars against where about 1,000 lone hoops settle: all but nine were within 4 cm, and the worst was about 7 cm off.
- **The built page, in Chromium:** a notebook and scores that were cut short or empty, blocked storage, 50 lines at 320 pixels, the sliders and the list from the keyboard, two mouse buttons at once, swipes on a phone, forced colors, "By hand" at 30 and 144 frames a second, and an hour of dancing on a quickened clock. Coasting didn't win a better score in "Up to her arms".
- **Not tried:** other browsers, a real phone, a screen reader, and listening to the sound.

### Bug

"The uneven circle" means: on a fresh page at 1280 × 720, wait five seconds, and then drag circles 150 pixels across, 1.5 a second, for eight seconds, quicker at the top than at the bottom. At t seconds the pointer is at (600 + 75 cos a, 350 + 75 sin a), where a = b + 0.4 cos b and b = 2π × 1.5t.

1. **She says that a loop is too little, and asks for a wider one, when it keeps every hoop up.**
   - **Input:** drag the uneven circle, and either keep dragging or let go.
   - **Right answer:** she shouldn't call the loop too little, or send the player wider. It's 29.4 cm, of a possible 32. All three hoops stay up, and each earns 90 orbits in her 90 loops of a minute. The page is there to teach how little motion will do, and this teaches the opposite.
   - **What it did:** in the drag, she says "Wider, and keep the beat. They're getting away from us" for over a quarter of the time. After letting go, she says "Oh dear. That's not enough for all of them" as often, on and off, in turn with "Shall I try it smaller each time?" Accepting that offer took every count from 39 to 0 in two presses of eight, at different moments. Narrowing the loop to 20 cm stops the complaint, and off the page a wider drag didn't.
   - **How far it goes:** it was seen only in loops of about 24 cm or more, whose speed varies by a quarter or more. Lilac does surge and lag in them, so a dare's "isn't keeping up" is within README.md's 80% rule, and isn't counted as part of the bug.

### For the owner to decide

Each was seen on the built page, worst first.

1. **Her record can't be danced from a fresh start.** Shrink the opening dance, for 5.4 cm. Then set the width to 5.5 cm: she starts again, drops all three, and says "Down they all come". Start over does the same. Yet narrowed to 5.5 cm by half a centimeter a second, they're still up two minutes later. The record is true by README.md's rule, but nothing tells the player that starting takes a wider loop than keeping going. Off the page, over a third of the records failed in this way.
2. **On a phone, scrolling from a slider changes the dance.** At 844 × 390 with touch, press "Smaller each time", wait five seconds, and swipe straight up from three quarters of the way along Width. The page scrolls, but the run ends too, and the width jumps from under 12 cm to 24.5. At 390 × 800, the same swipe on Tempo took it from 1.3 to 3.15. A bare slider does this in Chromium too. But here the stage doesn't scroll, and the sliders fill much of what's left.
3. **The list's word flickers for a hoop that bobs once in two orbits.** Let go of the uneven circle, and wait 30 seconds. Lilac stays between 94 and 100 cm, and its word changes 180 times a minute. So does Sky's, between 105 and 106 cm. The words fit README.md's measure, which promises "level" only for a bob with each orbit. It happened in 20 of about 2,500 random drawn loops.
4. **Damaged saved data goes without a word.** With the saved notebook and scores cut short by five characters, the page opens with no warning, and the next record and win start them afresh. The old text stays in storage, under names that end in ".unread", but the page doesn't offer it. I found no way for the page itself to do the damage.
