// The parts of her that keep their shape, as SVG paths in centimeters.
import ./ink { Mark }

pub const skin = "#edbf9f"
const shaded_skin = "#d39c7e"
const wrinkle = "#c48b70"
const silver = "#e6e4ea"
const shaded_silver = "#b4b1c0"
const lash = "#4a3032"
const lipstick = "#b82444"
const pearl = "#fff6e6"

// The origin is the hollow of her throat.
pub const neck: List<Mark> = [
  Mark {
    color: skin,
    path: "M-3.3-11 Q-3-3-6-2 L-14 1 Q-17 3-15 7 L-12 14 H12 L15 7 Q17 3 14 1 L6-2 Q3-3 3.3-11Z",
  },
  Mark { color: shaded_skin, path: "M-3.3-11 H3.3 L3.3-5.5 Q0-3.5-3.2-6.5Z" },
  Mark { color: wrinkle, line: 0.35, path: "M-10 2.6 Q-6 2-2.5 3.4 M10 2.6 Q6 2 2.5 3.4" },
  Mark {
    color: pearl,
    line: 1.5,
    path: "M-4.6-2h.01 M-4.5-.4h.01 M-3.9 1.1h.01 M-2.9 2.4h.01 M-1.5 3.3h.01 M0 3.6h.01 M1.5 3.3h.01 M2.9 2.4h.01 M3.9 1.1h.01 M4.5-.4h.01 M4.6-2h.01",
  },
]

// The origin is her chin.
pub const head: List<Mark> = [
  Mark { color: shaded_silver, path: "M-6-26 a6 5.4 0 1 1 12 0 a6 5.4 0 1 1-12 0" },
  Mark { color: silver, line: 0.7, path: "M-4.4-26 Q-3-31 2.5-30 M-2-25 Q0-29.4 4.4-27.6" },
  Mark {
    color: shaded_skin,
    path: "M-8-12.5 q-2.4 0-1.6 2.8 q.6 1.8 2 1.6 H7.6 q1.4 .2 2-1.6 q.8-2.8-1.6-2.8Z",
  },
  Mark { color: skin, path: "M0 0 C-4 0-7.8-4.5-8-11 C-8.5-25 8.5-25 8-11 C7.8-4.5 4 0 0 0Z" },
  Mark { color: "rgb(225 105 105 / 0.35)", line: 3.0, path: "M-5-7.6h.3 M5-7.6h-.3" },
  Mark {
    color: silver,
    path: "M1.5-19.5 Q-3-15.5-6.6-15 L-8.2-10.8 C-12.5-20-6-24.8 0-24.6 C7-24.8 12.2-19 8.2-10.8 Q7.4-16.4 1.5-19.5Z",
  },
  Mark {
    color: shaded_silver,
    line: 0.35,
    path: "M1.5-19.5 L1-24 M0-21.2 Q-5-18-8.4-16 M-1.5-23 Q-6-21.6-8-18.6 M3-21.6 Q7-19.6 8.6-15.6",
  },
  Mark {
    color: "#8f8a98",
    line: 0.5,
    path: "M-5.6-13.4 Q-3.8-14.9-1.7-13.8 M5.6-13.4 Q3.8-14.9 1.7-13.8",
  },
  Mark {
    color: wrinkle,
    line: 0.28,
    path: "M-2-16.2 Q.6-16.9 3.4-16 M-6-11.3 l-1.1-.5 M-6-10.6 l-1.1 .4 M6-11.3 l1.1-.5 M6-10.6 l1.1 .4 M-2.4-7 Q-4-5.6-3.9-3.8 M2.4-7 Q4-5.6 3.9-3.8 M-4.8-9.4 q1.3 .6 2.6 0 M4.8-9.4 q-1.3 .6-2.6 0",
  },
  Mark { color: wrinkle, line: 0.45, path: "M.6-11 L1.3-7.4 Q0-6.3-1.2-7.1" },
  Mark { color: pearl, line: 1.7, path: "M-8.5-7.4h.01 M8.5-7.4h.01" },
  Mark {
    color: lipstick,
    line: 3.2,
    path: "M6-24.6h.01 M8-23.4h.01 M7.6-21.2h.01 M5.4-21h.01 M4.6-23.2h.01",
  },
  Mark { color: "#ffc845", line: 1.3, path: "M6.3-22.7h.01" },
]

const smile = Mark {
  color: lipstick,
  path: "M-2.9-4.8 Q0-4 2.9-4.8 Q1.8-2.4 0-2.4 Q-1.8-2.4-2.9-4.8Z",
}

const open_eyes = Mark { color: lash, line: 1.4, path: "M-3.4-11.1h.01 M3.4-11.1h.01" }

const eyelids = Mark {
  color: lash,
  line: 0.45,
  path: "M-5.2-11.1 Q-3.5-12.6-1.9-11.2 M5.2-11.1 Q3.5-12.6 1.9-11.2",
}

pub const serene_face: List<Mark> = [
  Mark {
    color: lash,
    line: 0.55,
    path: "M-5.2-11.4 Q-3.5-9.9-1.9-11.3 M5.2-11.4 Q3.5-9.9 1.9-11.3",
  },
  smile,
]

pub const attentive_face: List<Mark> = [open_eyes, eyelids, smile]

pub const startled_face: List<Mark> = [
  open_eyes,
  eyelids,
  Mark { color: lipstick, line: 2.7, path: "M0-3.9v.5" },
  Mark { color: lash, line: 1.3, path: "M0-3.9v.5" },
]

// The origin is her wrist, and her fingers point along x.
pub const hand: List<Mark> = [
  Mark { color: skin, path: "M-1-1.7 Q4-2.8 8-2.2 L8 2 Q3 2.6-1 1.7Z" },
  Mark {
    color: skin,
    line: 1.3,
    path: "M7-1.6 Q11-2.4 14-1.6 M7-.4 Q11.5-.6 14.4 .8 M7 .8 Q11 1.2 13 3 M2 1.4 Q4.5 4.2 8 4.4",
  },
]

// The origin is under her heel, and the foot is turned out.
pub const slipper: List<Mark> = [
  Mark { color: "#d9a896", path: "M-2.4-9 H2.4 Q3-4 11 0 L3 1 L-2.6-1Z" },
  Mark {
    color: "#f2b8b5",
    path: "M-2.8-3.6 Q2 0 8.6-1.6 Q14.5 .6 13.6 2.8 Q7 4.4-1.6 1.4 Q-3.4 0-2.8-3.6Z",
  },
  Mark { color: "#f7cfcb", line: 0.7, path: "M-2.4-3 L2.4-8.6 M3.6-2 L-2.4-8.6 M-2.4-10 H2.4" },
]

// The origin is the hollow of her throat.
pub const coat_shoulders: List<Mark> = [
  Mark { color: "#c8955c", path: "M-16 1 Q-8-3-5-2 L0 12 L5-2 Q8-3 16 1 L15 14 H-15Z" },
]

pub const coat_collar: List<Mark> = [
  Mark { color: "#f4e9d6", line: 6.0, path: "M-7.5-1.5 Q-10 6 0 15 Q10 6 7.5-1.5" },
  Mark {
    color: "#d9c8ac",
    line: 0.4,
    path: "M-9 1 l-1.5 1 M-7 6 l-1.5 1.4 M-3.5 11 l-1.2 1.6 M9 1 l1.5 1 M7 6 l1.5 1.4 M3.5 11 l1.2 1.6",
  },
]
