import widgets/tooltips
import ./panels/board { Board }
import ./panels/masthead { Masthead }
import ./panels/past { Past }
import ./panels/toolshed { Toolshed }
import ./rules/growth { century }
import ./scene/diorama { Diorama }
import ./scene/sky { Sky }
import ./state/game

view Page() {
  <main class="light">
    <Masthead/>
    <div class="pair">
      <Past/>
      <Sky id="present" year={century} now={game.now} caption="where they ask">
        <Diorama
          role="img"
          aria-label="The village in 2027"
          village={game.history.present()}
          requests={game.requests}
        >
          <g/>
        </Diorama>
      </Sky>
      <Toolshed/>
      <Board/>
    </div>
    <tooltips.Tooltips/>
  </main>
}
