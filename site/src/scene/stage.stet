// The ship in its sky, in a frame that pans and zooms.
import ../rules/balance { tilt }
import ../rules/routine { is_empty }
import ../rules/ship { Room }
import ../state/camera
import ../state/day
import ../state/game
import ./chalk_marks { ChalkMarks }
import ./crowd { Crowd }
import ./culprit { Culprit }
import ./decks { Interior, Structure }
import ./hull { Hull }
import ./layout {
  back_wall_top, deck_height, on_floor, picture_height, picture_left, picture_top, picture_width,
  room_width,
}
import ./markers { Band, Clues, Hotspot, Smoke }
import ./sky { Sky }

pub view Stage() {
  live glass = sky.light.horizon

  <section id="stage" class="stage" class.still={not day.is_running} aria-label="The airship">
    <Sky/>
    <camera.Lens>
      <svg
        class="picture"
        viewBox="{picture_left} {picture_top} {picture_width} {picture_height}"
        style.color="rgb({@glass.0} {@glass.1} {@glass.2})"
      >
        <g class="ship" style.rotate="{F64(tilt(game.reading.balance)) / 100.0}deg">
          <Hull/>
          for room in Room.all { <Interior room={room}/> }
          for room in Room.all { <Lighting room={room}/> }
          <Structure/>
          <Crowd/>
          <Smoke/>
          <ChalkMarks/>
          <Clues/>
          if game.revealed is some(voyage) {
            <Culprit stowaway={voyage.stowaway}/>
          } else {
            <Band/>
            for room in Room.all { <Hotspot room={room}/> }
          }
        </g>
      </svg>
    </camera.Lens>
  </section>
}

// The lamps are out in every empty room, which shows at a glance where the stowaway could go.
view Lighting(room: Room) {
  <g
    class="lighting"
    class.empty-room={is_empty(game.routines, room, day.tick)}
    data-room={room.name}
    transform={on_floor(room).translation()}
  >
    <rect y={back_wall_top} width={room_width} height={deck_height}/>
    <text class="room-name" x={if room.has_ladder() { 29 } else { 9 }} y="-88">
      {room.label}
    </text>
  </g>
}
