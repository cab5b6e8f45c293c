import ./frame
import ./picture { Picture }
import ./show

view Page() {
  <main class="dark">
    <h1>"The Lying Chart Puppet"</h1>
    <Picture
      chart={show.chart}
      shown={frame.of(show.chart, show.current.series)}
      width={700.0}
      height={300.0}
    />
  </main>
}
