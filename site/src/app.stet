// Hoops on an Old Dancer: sway her hips to keep the hoops circling.
import widgets/tooltips

import ./panels/findings { Findings }
import ./panels/instruments { Instruments }
import ./panels/rack { Rack }
import ./panels/sliders { LoopPanel, Wardrobe }
import ./panels/transport { Transport }
import ./stage { Stage }

view Page() {
  <main class="studio dark">
    <header>
      <h1>"Hoops on an " <em>"Old Dancer"</em></h1>
      <p>"She can keep a hoop up while hardly moving. Sway her hips, and find out how."</p>
    </header>
    <div class="theater">
      <Stage/>
      <Transport/>
    </div>
    <div class="controls">
      <LoopPanel/>
      <Wardrobe/>
      <Rack/>
    </div>
    <Instruments/>
    <footer>
      <Findings/>
    </footer>
    <tooltips.Tooltips/>
  </main>
}
