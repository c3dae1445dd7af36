// Hoops on an Old Dancer: sway her hips to keep the hoops circling.
import widgets/tooltips

import ./panels/dare_card { DareCard }
import ./panels/findings { Findings }
import ./panels/instruments { Instruments }
import ./panels/rack { Rack }
import ./panels/sliders { LoopPanel, Wardrobe }
import ./panels/transport { Transport }
import ./scores { Scores }
import ./stack { Stack }
import ./stage { Stage }
import ./studio

// A new stack would go around the dance's claims, so the page has just these ways to start one.
claim never uses Stack.new except [studio.first_dance, studio.change_hoops, studio.perform]

// Only the dance on stage can win a dare.
claim never uses Scores.note except [studio.watch_for_win]

view Page() {
  <main class="studio dark" class.daring={studio.attempt is not none}>
    <header>
      <h1>"Hoops on an " <em>"Old Dancer"</em></h1>
      <p>"She can keep a hoop up while hardly moving. Sway her hips, and find out how."</p>
    </header>
    <div class="theater">
      <Stage/>
      <Transport/>
    </div>
    <div class="controls">
      if studio.attempt is some(attempt) { <DareCard attempt={attempt}/> }
      <LoopPanel/>
      <Wardrobe/>
      <Rack/>
    </div>
    <Instruments/>
    <footer>
      <Findings/>
      <Secret/>
    </footer>
    <tooltips.Tooltips/>
  </main>
}

view Secret() {
  <section class="secret">
    <h2>"Her secret"</h2>
    <p>
      <b>"Tempo holds a hoop up. "</b>
      "Whirling presses it against her, and the slope of a hip or a coat turns some of that pressure upward. A wide hoop presses harder, so it rides higher."
    </p>
    <p>
      <b>"Width only keeps it going. "</b>
      "Her hips stay a little ahead of the hoop, and give back the speed that it loses. A small, slow hoop loses very little."
    </p>
    <p>
      <b>"The rules. "</b>
      "She can push a hoop, but never pull it. Hoops never pass through one another. An orbit counts only if the hoop touches her all the way around."
    </p>
  </section>
}
