import widgets/tooltips
import ./game
import ./panels/prompt { Prompt }
import ./panels/yard { Yard }
import ./scene/scene { Scene }

view Page() {
  <div class="page dark">
    <h1>"Send Another Bulldozer"</h1>
    <main class="job">
      <div class="field">
        <Scene rescue={game.current.rescue}/>
        <Prompt shown={game.current}/>
        <Yard shown={game.current}/>
      </div>
    </main>
    <tooltips.Tooltips/>
  </div>
}
