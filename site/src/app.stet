import ./keys { Keys }
import ./play
import ./stage { Stage }
import ./words

view Page() {
  <main on.keydown={keys.hear(event)}>
    <header class="masthead">
      <h1>"Counting Rhyme Keys"</h1>
      <p class="muted">"A song that changes each time someone is counted out"</p>
    </header>
    <div class="playground">
      <div class="scene">
        <Stage/>
        <p class="news" role="status">{words.news(play.game)}</p>
      </div>
      <Keys/>
      <button on.click={play.start_over()}>"Start over"</button>
    </div>
  </main>
}
