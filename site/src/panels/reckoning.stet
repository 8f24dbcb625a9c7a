// The sum that turns the ship's tilt into a place.
import ../rules/balance { tilt }
import ../state/game
import ./wording { frames_text, place_text, signed, tilt_text }

pub view Reckoning() {
  live reading = game.reading
  live meters =
    (F64(@reading.leftover()) / F64(@reading.stowaway_weight)).round().to_int_clamped(-999, 999)

  <section class="reckoning" aria-label="The reckoning">
    <h2>"She hangs {tilt_text(tilt(@reading.balance))}"</h2>
    <dl>
      <div><dt>"Ship's balance"</dt><dd>"{signed(@reading.balance)} kg·m"</dd></div>
      <div><dt>"Less the diagram"</dt><dd>"{signed(@reading.accounted_for)} kg·m"</dd></div>
      <div class="total"><dt>"Leftover"</dt><dd>"{signed(@reading.leftover())} kg·m"</dd></div>
      <div><dt>"÷ his {@reading.stowaway_weight} kg"</dt><dd>{place_text(@meters)}</dd></div>
      <div>
        <dt>"Give or take"</dt><dd>"{@reading.doubt.ceil_div(@reading.stowaway_weight)} m"</dd>
      </div>
    </dl>
    <p class="verdict">"He's in {frames_text(game.frames)}"</p>
  </section>
}
