// The things that she can be asked to show. Each is a setting of the same controls that the player
// has, apart from the sway, which they'd draw.
import ./gesture { Gesture, Shape }
import ./outline { Outfit }
import ./stack { Kinds }

pub table Lesson | title: Str {
  stillness      | "Hardly moving"
  five           | "All five at once"
  climb          | "Climbing the coat"
  ride           | "A ride for the little one"
  waltz          | "A slow waltz in a belt"
  sway           | "Only side to side"
}

pub table explanation(lesson: Lesson) -> Str {
  :stillness => "An inch, no more. The hoop does the rest."
  :five      => "One beat for all of them. The widest rides the highest."
  :climb     => "My coat is one long slope. Whirl quickly, and up they go."
  :ride      => "Alone, Lilac would slide off this coat. Gold carries her."
  :waltz     => "A tight belt makes a shelf, so I can take my time."
  :sway      => "It needn’t be a circle. A push at the right moment will do."
}

pub data Setting { hoops: Kinds, outfit: Outfit = Outfit {}, gesture: Gesture }

pub fn setting_of(lesson: Lesson) -> Setting {
  (coat, belted) = (Outfit { coat: 1.0 }, Outfit { coat: 1.0, belt: 1.0 })
  match lesson {
    :stillness => Setting { hoops: [:lilac], gesture: circle(0.025, 1.4) }
    :five => Setting { hoops: [:gold, :coral, :sky, :mint, :lilac], gesture: circle(0.18, 1.2) }
    :climb => Setting { hoops: [:gold, :sky], outfit: coat, gesture: circle(0.16, 2.6) }
    :ride => Setting { hoops: [:lilac, :gold], outfit: coat, gesture: circle(0.14, 1.7) }
    :waltz => Setting { hoops: [:gold, :sky], outfit: belted, gesture: circle(0.16, 0.7) }
    :sway => Setting {
      hoops: [:coral, :mint],
      gesture: Gesture { ..circle(0.2, 1.4), shape: Shape.oval(0.0) },
    }
  }
}

pub fn opening_loop() -> Gesture { circle(0.16, 1.3) }

fn circle(width: F64, tempo: F64) -> Gesture { Gesture { shape: Shape.oval(1.0), width, tempo } }
