// The list of hoops. It chooses which she dances with, and shows how each is doing.
import extra/sortable { Sortable }

import ../draw/ink { color_of }
import ../history { Trend }
import ../hoop { Kind }
import ../stack { Kinds }
import ../studio
import ../wording { centimeters }

// The order that the player last left the list in.
var arranged: List<Kind> = Kind.all

live worn = studio.dance.stack.hoops.map(hoop => hoop.kind)

// Every hoop, including those that she isn't using. A lesson may have put hers in another order.
live order = with_order_of(@worn, @arranged)

fn with_order_of(chosen: [Kind], kinds: [Kind]) -> List<Kind> {
  List.filled_by(kinds.size, i => {
    if chosen.has(kinds[i]) { chosen[kinds[..i].count(kind => chosen.has(kind))] } else { kinds[i] }
  })
}

fn toggle(toggled: Kind) {
  @arranged = @order
  restack(@arranged.filter(kind => @worn.has(kind) != (kind == toggled)))
}

fn reorder(move: sortable.Move<Kind>) {
  @arranged = @order
  move.apply(edit @arranged, kind => kind)
  restack(@arranged.filter(kind => @worn.has(kind)))
}

// Moving a hoop that she isn't using shouldn't interrupt her.
fn restack(take chosen: List<Kind>) {
  if chosen != @worn and Kinds.of(chosen) is some(kinds) { studio.change_hoops(kinds) }
}

pub view Rack() {
  <section>
    <h2>"Her hoops, from the top"</h2>
    <Sortable
      class="rack"
      label="Hoops"
      items={@order}
      id={kind => kind}
      name={kind => kind.label}
      by_handle_only
      on.move={reorder(value)}
    >
      view row(kind) { <HoopRow kind={kind}/> }
    </Sortable>
    <p class="note">"Choosing or moving a hoop starts a new dance."</p>
  </section>
}

view HoopRow(kind: Kind) {
  live place = @worn.find(kind)

  // The row takes the focus when its button goes. If the checkbox did, one more press of the space
  // bar would start a new dance.
  <div class="hoop" tabindex="-1" data-hoop={kind.name} style.--hoop={color_of(kind)}>
    <label>
      <input
        type="checkbox"
        aria-label="{kind.label} hoop"
        checked={@place is not none}
        disabled={@worn == [kind]}
        on.change={toggle(kind)}
      />
      <span class="name">
        <b>{kind.label}</b> <small>"{centimeters(2.0 * kind.radius, places: 0)} across"</small>
      </span>
    </label>
    if @place is some(index) and studio.dance.stack.hoops.get(index) is some(hoop) {
      <span class="figures" class.picked-up={hoop.is_picked_up()}>
        if studio.dance.can_pick_up(index) {
          <button class="small" aria-label="Pick up {kind.label}" on.click={studio.pick_up(index)}>
            "Pick up"
          </button>
        }
        <span class="orbits">{hoop.orbits.count.with_noun("orbit", "orbits")}</span>
        <small class="trend">
          <Progress trend={studio.history.trend(studio.dance, index)} height={hoop.height()}/>
        </small>
      </span>
    }
  </div>
}

view Progress(trend: Trend, height: F64) {
  live at = centimeters(height, places: 0)

  match trend {
    :held => "in her hands"
    :down => "on the floor"
    :level => "level at {@at}"
    :climbing => <span class="climbing">"climbing, {@at}"</span>
    :sinking => <span class="sinking">"sinking, {@at}"</span>
  }
}
