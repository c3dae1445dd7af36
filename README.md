# Hoops on an Old Dancer

A retired dancer can keep a hoop up with hardly any motion, and this page lets you find out how. You sway her hips to keep several hoops circling, and see how her tempo and her outline make them climb or sink.

## Start it

You need Stet, and node 22.15 or later. Run this in the project's folder, and open http://127.0.0.1:8080.

```sh
stet run --watch
```

She starts dancing by herself, with three hoops. If your browser asks for less motion, press **Play** first.

## What to try

Let her dance for five seconds, and then press **Smaller each time**. She repeats her loop, a little smaller each time, until the hoops clatter down.

| Seconds after the press | She says |
|-|-|
| 5 | “The same again, only a little smaller.” |
| 12 | “Smaller still. It’s all in the timing.” |
| 20 | “Hush. I’m hardly moving.” |
| 27 | “Ah. There they go.” |
| 35 | “I kept up with a loop just 5.4 cm across, with the hoops already going. Can you find me a smaller one?” |

Her notebook, below the stage, now has that record. See if you can beat it.

- **Drag in a loop** anywhere on the stage, and her hips follow. Let go, and she carries on with your loop.
- **Move the sliders** to change her loop, or to give her a coat or a belt. The list below them chooses her hoops and their order.
- **Watch the two small drawings.** They show her push on each hoop, and the heights at which each would climb.
- **Show me** has her give a lesson, and **Dare me** sets you one of six challenges.

Everything but dragging works from the keyboard too.

## What's proved, and what's only tested

The compiler proves the three rules of SPEC.md: hoops never pass through one another, her body can only push a hoop, and an orbit counts only when it goes all the way around in contact. It also proves the heart of records, dares and picking up a hoop. In the rules below, “Proved” covers the rest of its item, up to anything that's called only tested. **Whatever isn't marked so is only tested.** That includes how hoops climb and sink, finding a loop in a drag, saving, all that she says and what the page shows.

The proofs take three things as given, which are only tested: her outline, her sway, and the measure of how fast a hoop is circling. Generated sessions are checked by a referee for the physics, a judge for the dares, a lookout for the list's word and a listener for her complaints. Each works out its answers apart from the code.

```sh
stet prove
stet test    # takes several minutes, and needs Chromium
```

Stet's pages are experimental. This one has been tried only in Chromium, with scripted drags, and its sound has been run but not listened to.

## The rules

The dance moves in ticks, 240 to a second. Times in it are seconds of dancing, which a pause stops and slow motion stretches fourfold. Slow motion doesn't slow a drag.

It's a toy, and its figures aren't measurements of a real dancer. She's round at every height, hoops stay level, and gravity is 5.5 m/s², so that a hand on a mouse can keep up. Hoops carry and knock each other, but don't rub, and those that a belt presses together need a wider loop. Her raised arms are a ceiling at 127 cm.

### Hoops never pass through one another

- Proved: each hoop is always at least its thickness, 24 mm, above the next, and none is below the floor. Nothing that's done to a dance changes their order.
- Choosing other hoops, moving one of hers in the list, a lesson or a dare starts a new dance. Proved: it has just the hoops that were asked for, in that order, and only those and the page's opening make a new stack. Which hoops the list asks for is only tested.
- Proved: the stage and the view from above paint the hoops from the bottom up, and the part of a hoop that's redrawn in front of her starts at her center line. Where the paint lands is only tested.

### Her body can only push a hoop

- Proved, as seen from above, of every hoop but one that she's picking up: a hoop that she isn't in the way of just coasts, and her shove never draws one back toward where it touches her. A hoop goes where its speed takes it. It's moved further only if that's inside her, and never against the way that frees it. Between ticks only dressing can move one, by the same rule.
- Proved: the push that's worked out for a contact is never negative. It's zero with no overlap, and above zero for any ordinary one. In each of its two directions, friction is at most 0.8 of the push, and never drives a slide.
- The proofs about directions allow a millionth for rounding. They stop at absurd figures, such as 100 m/s, and tests check that dances stay below those.
- Everything up and down is only tested. So are the size of the shove that a hoop gets, and that it ends each tick clear of her.
- Her hands gather and fling the hoops when a dance starts. Proved: she only starts once every hoop is over a meter up and within a centimeter of resting on her back, and she never gathers them unasked until they're all down. That she flings them at the right moment is only tested.

### An orbit counts only when it goes all the way around in contact

- Proved: a flying hoop is touching her just when a tick ends with it within 2 mm of her, and over 5 mm above the floor or the pile. Its count rises just when unbroken contact has rolled a net 360°.
- Proved: losing contact even for a tick, or a jump of over 45°, throws away the part that was done. After a break, a hoop gets no orbit while any eighth of the way round is still untouched.
- Proved: nothing else changes a count, except that it's zero in a new dance and while she gathers them all.
- The angle at which a hoop touches her, which is rounded to a degree, is only tested. So is that the list and the chimes report each hoop's own count.

### Dragging

- A press changes nothing until it has moved more than 5 pixels.
- A loop may go either way round. It has to turn back at the left and the right, be at least 1 cm across, and come 0.5 to 4 times a second. She lets the hoops fly once she has one, and after four seconds without one she gives a hint until she does.
- Your loop isn't saved. A lesson, a new drag or a reload replaces it, and only its width and tempo reach the notebook. The keyboard gets only a circle, or a lesson's flat sway.

### Keeping up

- **A hoop is in step** while it's above her knees and circling at over 80% of her tempo, either way round. Its speed is averaged over about half a second. Records and dares go by this.
- **A hoop is slipping** when it's below her knees, is being picked up, or has lost the beat. Her words and her face go by this. The beat is lost when a hoop is 0.9 of a turn behind her and still losing ground, or when some hoop has been out of step for 2.75 seconds on end. An old lag is forgotten by 0.03 of a turn with each loop. So she doesn't complain of a hoop that only surges and lags in an uneven loop.
- Proved: the hoops count as slipping if one is below her knees, or once she has counted three seconds with some hoop out of step. That she counts every tick, and never doubts a hoop that keeps the beat, is only tested.
- **The counts are kept** while none is slipping, or all are in step, by **Smaller each time** once she has reached her tempo, and by a new drag if the loop is your own. Otherwise those start over. Proved: while the hoops are flying and none is slipping, she doesn't gather them in those two cases.
- It takes her about half a second to tell a slip from a surge, and up to four in a slow loop in a tight belt. A hoop that misses just one loop may pass without remark. On rare occasions she complains for a moment as a wild drag is let go.

### Smaller each time

- Each repeat is 5% narrower than the last, until it's under a millimeter and then zero. Proved: the end of a repeat takes off that 5%.
- A repeat sets a record if she could hold it: had she stayed at that width for 30 seconds, every hoop would have stayed in step, and within half a turn of her. A copy of her dances on in a worker to find out, so a record comes a moment after its repeat.
- Proved: a record has its repeat's width, and the loop, hoops and clothes that the copy danced with, and every hoop was in step at every tick. The half turn is only tested, and so is that every repeat which she could hold does set a record.
- Proved: a repeat sets no record if she's asked to change her loop, her hoops or her clothes partway through it.
- Proved: finding and noting a record changes no hoop or count, and nothing about her body, her width or her timing. A run only gives up its record for another of its own.
- A change of clothes doesn't end a run. She ends by giving the run's latest record, says that the hoops were already going, and says if it was before she changed.
- Starting may take a wider loop than keeping going, so she may drop the hoops if she starts at her record. Start wider, and narrow the loop. The notebook says so too, once it has a line.

### Her notebook

- Each run has a line for its latest record, and each change of clothes starts another. A line from before records had to be held is marked “coasted”.
- “Smallest yet” is the smallest line for the hoops that she has on, in their order, and isn't shown if there's none. Proved: it's never a coasted line, or one for other hoops.
- The notebook has 50 lines. When it's full, it drops one without a word: the widest that's coasted, or else the widest whose loss changes no “smallest yet”, or else the widest of all, whose “smallest yet” goes with it.
- Proved: the new line is always kept, and replaces only its own earlier record until there are 50. If any older line is coasted, or is no smaller than another for the same hoops, then each other line that isn't coasted is kept, or one as small for its hoops is.
- A saved notebook or scores that are damaged are set aside without a warning, and she starts them afresh.

### Pick up

- Proved: she can pick a hoop up just when it's on the floor, another is above her knees and out of her hands, and she isn't shrinking her loop or gathering them all. She never does so unasked.
- Proved: she takes that hoop and any that lie on it in the pile. That changes no height or count, no other hoop, and nothing about her loop or her clothes.
- Proved: while she has it, no tick lowers a count, stops her dancing or starts her over, and the hoop earns no orbit. She lets go after a second and a half, unless the dance is started over first.
- She raises it to 100 cm, and sends it off at her tempo, the way that most of the others are going. If one is circling below her waist, she stops just beneath where that was at the press. One that has sunk below 65 cm rides up on the one that she's raising. A dare or a lesson goes on. In slow motion, it all takes six seconds.
- The others usually go on circling, but the hoop can crowd one, which then loses the beat. It can also fall where **Start over** would hold it, since she sends it off from lower down.
- The button is in the row of each hoop that she can pick up, and sets her going if she's paused. While a row has it, only its ring unticks the hoop. In a narrow row, the button takes the place of the hoop's size, and in the narrowest the size of any hoop that she's using is left out.

### The list's word for a hoop

- Proved: it's “in her hands” just when she holds it, and otherwise “on the floor” just when it's down, which is within 5 mm of the floor or the pile.
- Otherwise it's “climbing” or “sinking” if it has risen or dropped at over 1.5 cm a second, and “level” if not, even if another hoop carries or presses it. That's measured over the fewest of her loops that last half a second, so the word follows a change within a second, or one loop if that's longer. A hoop that bobs with each orbit is level, but the word can keep changing for one that bobs once in two.
- Proved, of the heights that are noted for a hoop once it has flown for two seconds: it's “level” if it has stayed within 3 mm for those two, or crept at under 1.5 cm a second. It's “climbing” or “sinking” if it has risen or dropped at over 2 cm a second throughout. That those heights are its own is only tested.

### The dares

| Dare | Hoops, from the top | Aim |
|-|-|-|
| Up to her arms | Lilac | At 120 cm or higher |
| Down on her hips | Gold, Sky, Lilac | All at 90 cm or lower |
| Part them | Gold, Lilac | At least 25 cm apart |
| The slow five | All five, widest first | None circling over 0.88 times a second |
| A whisper | Gold | Her movement at most 4.8 cm |
| By hand | Gold, Sky, Lilac | You're dragging, and her movement is at most 14 cm |

- A dare begins with its hoops, her dress and the opening loop. It only watches, so every control works as usual. Choosing or moving one of her hoops, a lesson or a reload ends it. So does **Leave the dare**, and then she dances on. Moving a hoop that she isn't using interrupts nothing.
- **Her movement** is the greatest distance between two places that her hips have really been in the last two seconds, even if the dare began within them. Proved: it's that distance, of the places that it's given.
- An aim goes by the figure before it's rounded, so a near miss is shown as “< 120.0 cm”. Heights are those in the hoop list.
- Proved: **a spell** lasts just while every hoop is flying and in step, and the aim is met. One tick without all that ends it, leaves the tally at 0 and wins nothing.
- The page says why a spell ended, and she asks for a smoother loop when a surge in a drag ends one. A pause neither adds to a spell nor ends it.
- Proved: **the tally** is the fewest orbits that any hoop has both begun and finished in the spell, so a hoop that skips off her loses only that orbit. **At 20 you win,** and a fresh spell begins on that tick. The score is her largest movement in the spell.
- Proved: noting a win keeps the smaller score, changes no other dare's, and says rightly whether it's a first or a smaller one. Only the code that watches the stage notes one, so a record wins nothing.
- Scores are kept to 0.1 cm, through reloads. She celebrates a first or a smaller one for five seconds by the clock. **Hint** has her say what to try, without figures, for ten, and her coaching never urges you against the aim.
- That the page gives a dare every tick and the true place of her hips is only tested. The tests have the solutions, so don't read them first.

### On a phone

- Scrolling never changes the dance. A finger sets a slider by a tap, as it's lifted, or by sliding sideways. A swipe up or down changes nothing, and nor does a touch that only stops the page from coasting. How the browser marks such a touch was only tried by hand.
- Proved: a finger that's over 16 pixels above or below where it landed, and has gone at least as far that way as sideways, is neither a slide nor a tap. One that has gone 60 across and at most 30 up or down is a slide, and one that's lifted within 10 is a tap, unless the page was coasting. That each slider waits for this answer is only tested.
- The browser won't scroll for a swipe that sets off sideways along a slider. Once it has gone 24 pixels further across than up or down, it's a slide, wherever it goes next.
- The stage is never taller than the window, and always leaves somewhere to scroll by. In a low window, the buttons and sliders are beside it, and the drawings and her notebook scroll over it. On an upright phone, the stage and the sliders don't fit on the screen together.
- In a dare, the tally and her whole figure show at once, though on the shortest phones the other figures are a short scroll below. To make room, a dare hides the title, and on an upright phone it moves the buttons above the stage. In any window, it keeps the stage's size and hides the “drag” cue.

## The code

It's all in site/src. Most tests are beside what they test, in a .tests file of the same name.

| Files | What they do |
|-|-|
| plane, outline, body | Points on the floor, her shape, and how it bends |
| rules | The three rules, and picking up, as the proofs state them |
| contact, hoop, orbits, stack | The physics that keeps them |
| pick_up | Raising a fallen hoop, and sending it off |
| gesture, tracer, hand, routine | Finding a loop, and repeating it |
| keeping_up | Whether a hoop is in step or slipping, and what each rule serves |
| shrinking, records | A run of **Smaller each time**, and whether she could hold a repeat |
| dance | Joins those, one tick at a time |
| dares, movement, spell, attempt | The dares, and watching the dance for a win |
| notebook, scores, saved | Her notebook, the dares' scores, and keeping both in the browser |
| climbing, history | Where a hoop would climb, and where it has been |
| lessons, remarks, wording | What she shows and says, and how figures are worded |
| studio, sound | The page's state and clock, and its music box |
| finger | Telling a slide from a scroll |
| app, stage, panels/, draw/ | The views, and the canvas drawings |
| dance_helpers.tests, page_helpers.tests | What the tests share, off the page and on it |
| referee.tests, layout.tests | Whole dances against plain physics, and the page in many windows |

The judge is in attempt.tests, the lookout in history.tests, and the listener in keeping_up.tests.

The page uses Stet's look, icons, menus, tooltips, sortable list and data table. Two parts that might have fitted were left out. Toasts would cover the stage, and her remarks do their job. Shortcuts aren't needed, since every command is one visible button.
