import ./panels/masthead { Masthead }
import ./rules/growth { century }
import ./scene/diorama { Diorama }
import ./scene/sky { Sky }
import ./state/game

view Page() {
  <main class="light">
    <Masthead/>
    <div class="pair">
      <Sky id="past" year={0} now={game.now} caption="where you garden">
        <Diorama role="img" aria-label="The village in 1927" village={game.past}><g/></Diorama>
      </Sky>
      <Sky id="present" year={century} now={game.now} caption="where they ask">
        <Diorama role="img" aria-label="The village in 2027" village={game.history.present()}>
          <g/>
        </Diorama>
      </Sky>
    </div>
  </main>
}
