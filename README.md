# Hoops on an Old Dancer

A retired dancer can keep a hoop up with hardly any motion. This page lets you find out how.

- **Drag anywhere on the stage in a loop,** either way round. Her hips follow, and she lets the hoops fly once she feels the beat. Let go, and she carries on with your loop. A press changes nothing until it has moved more than 5 pixels. After four seconds with no loop that she can use, she gives a hint, until she lets the hoops fly.
- **A loop** has to turn back at the left and the right, be at least 1 cm across, and come 0.5 to 4 times a second.
- **Smaller each time** has her repeat that loop, 5% smaller each time, until the hoops clatter down. Her notebook keeps the smallest repeat that she could hold: had she stayed at that width, every hoop would have kept up for 30 more seconds. A change of clothes on the way gets its own line, and the repeat that it falls in doesn't count. She ends by giving the run's latest record, says that the hoops were already going, and says if it was before she changed. A line from before records had to be held is marked “coasted”. It doesn't count for “smallest yet”, and a full notebook drops it first.
- **Starting may take a wider loop than keeping going,** so she may drop the hoops if she starts at her record. Start wider, and narrow the loop. The notebook says so too, once it has a line.
- **She says that hoops are slipping** when one is below her knees or is being picked up, or has lost the beat. That's when it has fallen 0.9 of a turn behind her and is still losing ground, or when some hoop has been at 80% of her tempo or less for 2.75 seconds on end. An old lag is forgotten, by 0.03 of a turn with each loop. So a hoop that only surges and lags in an uneven loop isn't slipping, though it may end a spell or miss a record.
- **While none is slipping,** or all are at over 80% of her tempo, the counts are kept by **Smaller each time**, once she has reached her tempo, and by a new drag, if the loop is your own. Otherwise they start over.
- **“Smallest yet”** counts only the lines with the hoops that she has on, in their order. With no such line it isn't shown.
- **The sliders** change her loop, and give her a coat or a belt. The list chooses her hoops and their order. With these and **Show me**, the page can be played from the keyboard.
- **A finger** sets a slider by a tap, as it's lifted, or by sliding sideways. A swipe that's mostly up or down scrolls the page and changes nothing. Nor does a touch that only stops the page from coasting.
- **The list says what each hoop's height is doing,** whether it's on its own, carried or pressed against another. It's “climbing” or “sinking” if it has risen or dropped at over 1.5 cm a second, and otherwise “level”. That's measured over the fewest of her loops that last half a second, so a hoop that only bobs with each orbit is level, and the word follows a change within a second, or one loop if that's longer. These are seconds of dancing: slow motion stretches them, and a pause keeps the word. A hoop is “in her hands” until she lets it fly, and “on the floor” within 5 mm of the floor or the pile.
- **Pick up** is in the row of each hoop that's on the floor, while another is still circling above her knees and she isn't shrinking her loop. She lifts it to 100 cm and sends it off after a second and a half of dancing, at her tempo and the way that most of the others are going. It keeps its count, and the dance, a dare or a lesson goes on. If she's paused, it sets her going. While a row has the button, only its ring unticks the hoop. In a narrow row, the button takes the place of the hoop's size, and in the narrowest the size of any hoop that she's using is left out.
- **A hoop that she picks up can't pass another.** So she picks up any that lie on top of it too, and they keep their counts. If one is circling below her waist, she stops just beneath where it was at the press, since pushing it up could make it fall. One that has already sunk below 65 cm rides up on the hoop that she lifts.
- **The two small drawings** show her push on each hoop, and the heights at which each would climb.

The stage is never taller than the window, and always leaves somewhere to scroll the page by. In a low window, such as a phone held sideways, the buttons and sliders are beside it, and the drawings and her notebook scroll over it.

```sh
stet run --watch    # serves it at http://127.0.0.1:8080
stet test           # the page's tests need Chromium
stet prove
```

It's written in Stet, whose pages are experimental. It has been tried only in Chromium, with scripted drags, and its sound has been run but not listened to.

## The dares

**Dare me** lists six dares, with their aims and your scores.

| Dare | Hoops, from the top | Aim |
|-|-|-|
| Up to her arms | Lilac | At 120 cm or higher |
| Down on her hips | Gold, Sky, Lilac | All at 90 cm or lower |
| Part them | Gold, Lilac | At least 25 cm apart |
| The slow five | All five, widest first | None circling over 0.88 times a second |
| A whisper | Gold | Her movement at most 4.8 cm |
| By hand | Gold, Sky, Lilac | You're dragging, and her movement is at most 14 cm |

- **Her movement** is the greatest distance between two places that her hips have really been in the last two seconds of dancing, even if the dare began within them. Heights are those in the hoop list, and how fast a hoop circles is averaged over about half a second. An aim goes by the figure before it's rounded, so a near miss is shown as “< 120.0 cm”.
- **Choosing a dare** starts a new dance with its hoops, her dress and the opening loop. Every control works as usual, and the dare only watches. Choosing or moving one of her hoops, a lesson or a reload ends it. So does **Leave the dare**, and then she dances on. Moving a hoop that she isn't using doesn't interrupt her, so it doesn't end the dare.
- **A spell** lasts while every hoop is flying, the aim is met, and every hoop is above her knees and at over 80% of her tempo. One tick without all that ends it, and the page says why. If a surge in your drag ends it, she asks for a smoother loop. Pausing neither adds to a spell nor ends it.
- **The tally** is the fewest orbits that any hoop has both begun and finished within the spell. A hoop that skips off her loses that orbit, but the spell goes on.
- **At 20 you win,** and a fresh spell begins on that same tick. The score is her largest movement during the spell, to 0.1 cm, and each dare keeps its smallest through reloads. A record in her notebook wins nothing.
- **She celebrates** a first win, or one that shows a smaller score, for five seconds. **Hint** has her say what to try, without figures, for ten, and her coaching in a drag never urges you against the aim.

All of it works from the keyboard, except winning “By hand”. On a phone, held either way, the tally and her whole figure show at once. To make room there, a dare hides the title, and on an upright phone it moves the buttons above the stage. The “drag” cue isn't shown in a dare.

## Limits

- The notebook has 50 lines. When it's full, it keeps the new line and drops another without a word: the widest that's coasted, or else the widest whose loss changes no “smallest yet”. If there's no such line, it drops the widest of all, and the “smallest yet” for those hoops goes with it.
- The player's own loop isn't saved. A lesson, a new drag or a reload replaces it, and only its width and tempo reach the notebook.
- The keyboard gets a circle, or a lesson's flat sway. An oval or a lopsided loop needs a pointer.
- A hoop that's picked up can crowd another, which then loses the beat. It can also fall where **Start over** would hold it, since she sends it off from lower down.
- A drag or **Smaller each time** during a lift starts over, just as it does if a hoop is on the floor.
- Slow motion slows a lift too, so that it takes six seconds. It doesn't slow a drag.
- The list's word can keep changing for a hoop that bobs once in two orbits.
- A saved notebook or scores that are damaged are set aside without a warning, and she starts them afresh.
- The browser won't scroll for a swipe that sets off sideways along a slider. Once it has gone 24 pixels further across than up or down, it's a slide, wherever it goes next.
- It takes her about half a second to tell a slip from a surge, and until then **Smaller each time** or a new drag carries on. A hoop that misses one loop and catches the beat again may pass without remark. In a slow loop in a tight belt, a hoop that slips and then speeds up as it falls can take her four seconds to notice, since at first it looks just like a surge.
- On rare occasions she complains for a moment as a wild drag is let go.
- On an upright phone, the stage and the sliders don't fit on the screen together. On the shortest, a dare's figures other than the tally are a short scroll below it.
- A hoop that's more than 2 mm from her, even for a tick, isn't in contact, and loses the orbit that it was on.

## The rules

The dance moves in ticks, 240 to a second. The proofs take three things as given, and those are only tested: her outline, her sway, and the measure of how fast a hoop is circling.

**Hoops never pass through one another.**
- Proved: each hoop is always at least its thickness, 24 mm, above the next, and none is below the floor. That holds whatever the physics proposes.
- Proved: nothing that's done to a dance changes the order, whether it's a tick, taking hold, letting go, shrinking, adjusting, dressing, picking up a hoop or starting over.
- Choosing other hoops, moving one in the list, showing a lesson or choosing a dare starts a new dance. It's proved to have just the hoops that were asked for, in that order, and the compiler checks that only those and the page's opening make a new stack. Which hoops the list asks for is only tested.
- Proved: the stage and the view from above paint the hoops from the bottom up, and the part of a hoop that's redrawn in front of her starts at her center line, wherever the hoop lies. Where the paint lands is only tested, by reading the pixels at which held and fallen hoops cross.

**Her body can only push a hoop.**
- Proved, for a whole tick as seen from above, of every hoop but one that she's picking up: a hoop that she isn't in the way of just coasts, and her shove never draws any other back toward where it touches her. A hoop then goes where its speed takes it. It's moved further only if that's inside her, and never against the way that frees it.
- Proved: between ticks nothing moves a hoop, except that dressing may move one that's inside her, under the same rule.
- Proved: the push that's worked out for a contact is never negative. It's zero if there's no overlap, and above zero for any ordinary overlap. In each of its two directions, the friction that's worked out is at most 0.8 of the push, and can slow or stop a slide but never drive one.
- The proofs about directions allow a millionth for rounding. They stop at absurd figures, such as 100 m/s or a push of 10,000 m/s², and tests check that dances stay below those.
- Only tested: everything up and down, which is the push along her slope, falling and the hoops' knocks. So are the size of the shove that a hoop gets, and that it ends each tick clear of her.
- Her hands are another matter. She uses them to pick up a fallen hoop, and to gather and fling all the hoops when a dance starts. It's proved that she only starts one once every hoop is over a meter up and within a centimeter of resting on her back, and that she never gathers them unasked until they're all down. That she does fling them, and at the right moment, is only tested.

**An orbit counts only when it goes all the way around in contact.**
- A hoop is touching her if a tick ends with it within 2 mm of her, and more than 5 mm above the floor or the pile that's there, and she isn't holding it. So a hoop that's knocked off her for a moment loses the orbit that it was on.
- Proved: every tick of a flying hoop finds its contact by that rule, and its count rises just when unbroken contact has rolled a net 360°. Losing contact, or a jump of over 45°, throws away the part that was done. After a break, a hoop gets no orbit while any eighth of the way round is still untouched.
- Proved: nothing else changes a count, except that it's zero in a new dance and after each tick that she holds them all, between dances.
- Only tested: the angle at which a hoop touches her, which is rounded to a degree, and that the list and the chimes report each hoop's own count.

**Picking up a hoop never starts the dance over, or takes away an orbit.**
- Proved: she can pick a hoop up just when it's on the floor, another is above her knees and out of her hands, and she isn't shrinking her loop or gathering them all.
- Proved: when you ask, she takes hold of that hoop and any that lie on it in the pile. That changes no height or count, no other hoop, and nothing about her loop or her clothes.
- Proved: while she lifts it, no tick lowers any count, stops her dancing or starts her over. The hoop earns no orbit in her hands, and she lets go after a second and a half of dancing, unless the dance is started over first.
- Proved: she never picks one up unless she's asked.
- Only tested: how high she lifts it, its tempo and direction, that a dare or a lesson goes on, the button, and that a dance with nothing picked up is unaffected.
- That the others go on circling is only tested, and doesn't always hold. In a narrow loop, the hoop that joins them can crowd another, which then loses the beat.

**Smaller each time.**
- A hoop keeps up while it's above her knees, going at over 80% of her tempo either way round, and no more than half a turn behind her. After each repeat, a copy of her dances on at that width for 30 seconds, in a worker, so a record is noted a moment after its repeat ends.
- Each repeat is 5% narrower than the last, until it's under a millimeter and then zero. It's proved that the end of a repeat takes off that 5%, and only tested that nothing else changes the width.
- Proved: a record has its repeat's width, and the loop, hoops and clothes that the copy danced with, and every hoop was above her knees and at over 80% of her tempo at every tick of its 30 seconds. The half turn is only tested, and so is that every repeat which she could hold does set a record.
- Proved: a repeat sets no record if her loop, her hoops or her clothes are changed partway through it. This goes by what she's asked for, though she takes a moment to ease into it.
- Proved: noting a record changes no hoop or count, and nothing about her body, her width or her timing. The compiler checks that the search for one can't touch the page, so it can't move a hoop, or count or sound an orbit.
- A change of clothes never makes a run forget its record, and a record that's found late goes to no other run. It's proved that a run only gives up its record for another of its own. That it's still the same run after a change of clothes, that two runs are told apart, and what she says are only tested.
- Proved: noting a record loses no other run's line, until the notebook has 50, and “smallest yet” is never a coasted line, or one that names other hoops. That it's the smallest of the rest is only tested.
- Proved: a full notebook keeps the new line. If any older line is coasted, or is no smaller than another for the same hoops, then every other run's record is kept, or one as small for its hoops is.
- Only tested: when a repeat ends, that her hips follow its width, and that the copy starts from there and dances as she would. So are which figures reach the notebook, saving it, and that a full one drops just one line, the widest that it may.

**A dare is won by 20 whole orbits on stage, in one unbroken spell.**
- Proved: a tick belongs to a spell just when every hoop flew through it, the dare's aim is met, and every hoop is above her knees and at over 80% of her tempo. Any other tick ends the spell, leaves the tally at 0 and wins nothing.
- Proved: a spell's tally is the fewest orbits that any hoop has both begun and finished in it. A tick wins just when that reaches 20, gives the largest movement of the spell, and begins a fresh one.
- Proved: her movement is the greatest distance between any two of the last two seconds' places that it has been given.
- Proved: noting a win keeps the smaller score, changes no other dare's, and says rightly whether it's a first or a smaller one. The compiler checks that only the code that watches the stage notes a win.
- A dare is only given the dance to read, so its rules can't change it. That the page around them doesn't is only tested, by playing the same moves with a dare and without, and by checking that the stage keeps its size, by which a drag is measured.
- Only tested: that the page gives the dare every tick and the true place of her hips, what starts and ends a dare, rounding and saving a score, and all that she says. A judge, in site/src/attempt.tests, plays generated sessions and checks the tally and the score at every tick. The tests have the solutions, so don't read them first.

**The list's word says what a hoop's height is doing.**
- Proved, of the heights that are noted for a hoop, 60 to a second, once it has flown for two seconds: it's “level” if it has stayed within 3 mm for those two, or crept at under 1.5 cm a second. It's “climbing” if it has risen at over 2 cm a second throughout, and “sinking” if it has dropped as fast.
- Proved: it's “in her hands” just when she holds it, and otherwise “on the floor” just when it's down.
- Only tested: that the heights noted are the hoop's own, how long it has flown, the word in its first two seconds, that bobbing doesn't make the word flicker, and that the list shows it. A lookout, in site/src/history.tests, plays generated sessions and checks the word against the hoops' real heights.

**She doesn't complain of hoops that keep her beat.**
- Proved: they count as slipping if one is below her knees, or once the time that she has counted with some hoop out of step reaches three seconds.
- Proved: while they're flying and none counts as slipping, she doesn't gather them for **Smaller each time** once she's at her tempo, or for a new drag if the loop is your own.
- Only tested: that a hoop which keeps the beat never counts as slipping, that the time is counted at every tick, and what she says. A listener, in site/src/beat.tests, plays generated uneven loops and checks her words against where the hoops really go.

**Scrolling never changes the dance.**
- Proved: a finger that's over 16 pixels above or below where it landed, and has gone at least as far that way as sideways, is taken for neither a slide nor a tap. One that has gone 60 pixels across and at most 30 up or down is a slide, and one that's lifted within 10 is a tap, unless the page was coasting.
- Only tested: that each slider waits for that answer, and that taps, slides, the mouse and the keyboard set it. How the browser marks a touch on a coasting page was only tried by hand.

Everything else is only tested too: how hoops climb and sink, finding a loop in a drag, and what the page shows. A referee, in site/src/referee.tests, plays generated sessions and checks every tick against plain physics.

## The model

It's a toy, and its figures aren't measurements of a real dancer. She's round at every height, hoops stay level, and gravity is 5.5 m/s², so that a hand on a mouse can keep up. Hoops carry and knock each other, but don't rub. Those that a belt presses together need a wider loop to keep going. Her raised arms are a ceiling at 127 cm.

## The code

It's all in site/src.

| Files | What they do |
|-|-|
| outline, body | Her shape, and how it bends |
| rules | The three rules, and picking up, as the proofs state them |
| contact, hoop, orbits, stack | The physics that keeps them |
| gesture, tracer, hand, routine, shrinking | Finding a loop, and repeating it |
| records | Whether she could hold a repeat |
| beat | Whether a hoop has lost her beat |
| dance | Joins those, one tick at a time |
| dares, movement, spell, attempt, scores | The dares, and watching the dance for a win |
| lift, lessons, remarks, notebook, history | What the page explains and remembers |
| studio, sound | The page's state and clock, and its music box |
| finger | Telling a slide from a scroll |
| app, stage, panels/, draw/ | The views, and the canvas drawings |

It uses Stet's look, icons, menus, tooltips, sortable list and data table. Two parts that might have fitted were left out. Toasts would cover the stage, and her remarks do their job. Shortcuts aren't needed, since every command is one visible button.
