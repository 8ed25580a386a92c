import widgets/tooltips
import ./game
import ./panels/yard { Yard }
import ./scene/scene { Scene }

view Page() {
  <div class="page dark">
    <h1>"Send Another Bulldozer"</h1>
    <main class="job">
      <div class="field">
        <Scene rescue={game.current.rescue}/>
        <Yard shown={game.current}/>
      </div>
    </main>
    <tooltips.Tooltips/>
  </div>
}
