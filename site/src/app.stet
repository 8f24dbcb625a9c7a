import ./panels/compartment { Compartment }
import ./panels/diagram { Diagram }
import ./panels/reckoning { Reckoning }
import ./panels/timeline { Timeline }
import ./scene/stage { Stage }

view Page() {
  <main class="game light">
    <header class="masthead"><h1>"Stowaway on the Airship"</h1></header>
    <Stage/>
    <Timeline/>
    <div class="desk">
      <Diagram/>
      <Reckoning/>
      <Compartment/>
    </div>
  </main>
}
