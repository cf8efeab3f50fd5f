import ./play
import ./stage { Stage }

view Page() {
  <main>
    <header><h1>"Counting Rhyme Keys"</h1></header>
    <div class="playground">
      <Stage/>
      <button on.click={play.tap(:forward)}>"Forward"</button>
      <button on.click={play.start_over()}>"Start over"</button>
    </div>
  </main>
}
