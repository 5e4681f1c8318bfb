import ./rules/replay { past_after, present_after }
import ./scene/diorama { Diorama }

view Page() {
  <main class="light">
    <h1>"Gardener of Two Centuries"</h1>
    <div class="pair">
      <Diorama id="past" role="img" aria-label="The village in 1927" village={past_after([])}>
        <g/>
      </Diorama>
      <Diorama id="present" role="img" aria-label="The village in 2027" village={present_after([])}>
        <g/>
      </Diorama>
    </div>
  </main>
}
