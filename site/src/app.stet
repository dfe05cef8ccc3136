import ./drawing
import ./family { you }
import ./sample
import ./tree { Tree }

view Page() {
  live example = sample.finished()

  <main>
    <h1>"How Are We Related"</h1>
    <Tree drawing={drawing.of(@example.family, you, @example.current())}/>
  </main>
}
