// The ship in its sky, in a frame that pans and zooms.
import extra/zoomable { Zoomable }
import ../rules/ship { Room }
import ./decks { Interior, Structure }
import ./hull { Hull }
import ./layout { on_floor, picture_height, picture_left, picture_top, picture_width }

pub view Stage() {
  <section class="stage" aria-label="The airship">
    <Zoomable label="Cutaway of the airship" fills={true} wheel_zooms={true} most={7.0}>
      <svg class="picture" viewBox="{picture_left} {picture_top} {picture_width} {picture_height}">
        <g class="ship">
          <Hull/>
          for room in Room.all { <Interior room={room}/> }
          <Structure/>
          for room in Room.all {
            <text class="room-name" x="8" y="-88" transform={on_floor(room).translation()}>
              {room.label}
            </text>
          }
        </g>
      </svg>
    </Zoomable>
  </section>
}
