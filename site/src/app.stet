// Hoops on an Old Dancer: sway her hips to keep the hoops circling.
import ./stage { Stage }

view Page() {
  <main class="studio dark">
    <Stage/>
  </main>
}
