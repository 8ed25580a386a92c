import ./rules/season { Season }
import ./scene/scene { Scene }

view Page() {
  <main class="dark">
    <h1>"Send Another Bulldozer"</h1>
    <Scene rescue={Season(0).rescue}/>
  </main>
}
