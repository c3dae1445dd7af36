# Hoops on an Old Dancer

A retired dancer can keep a hoop up with hardly any motion. This page lets you find out how.

- **Drag anywhere on the stage in a loop,** either way round. Her hips follow, and she lets the hoops fly once she feels the beat. Let go, and she carries on with your loop.
- **Smaller each time** has her repeat that loop, 5% smaller each time, until the hoops clatter down. Her notebook keeps the smallest repeat that every hoop kept up with. The first seven repeats don't count, since a hoop can coast for a few.
- **The sliders** change her loop, and give her a coat or a belt. The list chooses her hoops and their order. With these and **Show me**, the page can be played from the keyboard.
- **The two small drawings** show her push on each hoop, and the heights at which each would climb.

```sh
stet run --watch    # serves it at http://127.0.0.1:8080
stet test           # the page's tests need Chromium
stet prove
```

It's written in Stet, whose pages are experimental. It has been tried only in Chromium, with scripted drags, and its sound has been run but not listened to.

## The rules

**Hoops never pass through one another.**
- Proved: each hoop is always at least one hoop's thickness above the next, none is below the floor, and no tick of the dance changes their order. That holds whatever the physics proposes.
- Choosing other hoops, or moving one in the list, starts a new dance with a new stack.

**Her body can only push a hoop.**
- Proved: the push that's worked out for a contact is never negative. It's zero if there's no overlap, and above zero for any ordinary overlap. Friction is at most 0.8 of the push in each of its two directions.
- Only tested: measuring the overlap, applying the push outward and along her slope, and moving a hoop clear when another has wedged it against her.
- Between dances she gathers, holds and flings the hoops with her hands. No orbit is counted while she holds them.

**An orbit counts only when it goes all the way around in contact.**
- Proved: the count rises just when unbroken contact has rolled a net 360°, and losing contact throws away the part that was done. After a break, a hoop gets no orbit while any eighth of the way round is still untouched.
- Only tested: finding whether and where a hoop touches her. Within 2 mm at the end of a tick counts as touching, and a hoop on the floor never does.

It's also proved that each repeat's width is less than the last, until it's zero. That her hips follow that width is only tested, and so is everything else: how hoops climb and sink, finding a loop in a drag, the notebook, and what the page shows.

## The model

It's a toy, and its figures aren't measurements of a real dancer. She's round at every height, hoops stay level, and gravity is 5.5 m/s², so that a hand on a mouse can keep up. Hoops carry and knock each other, but don't rub. Her raised arms are a ceiling at 127 cm.

## The code

It's all in site/src.

| Files | What they do |
|-|-|
| outline, body | Her shape, and how it bends |
| rules | The three rules, as the proofs state them |
| contact, hoop, orbits, stack | The physics that keeps them |
| gesture, tracer, hand, routine, shrinking | Finding a loop, and repeating it |
| dance | Joins those, one tick at a time |
| lift, lessons, remarks, notebook, history | What the page explains and remembers |
| studio, sound | The page's state and clock, and its music box |
| app, stage, panels/, draw/ | The views, and the canvas drawings |

It uses Stet's look, icons, menus, tooltips, sortable list and data table. Two parts that might have fitted were left out. Toasts would cover the stage, and her remarks do their job. Shortcuts aren't needed, since every command is one visible button.
