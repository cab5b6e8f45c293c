import ./controls { ClaimPicker, TrickRack }
import ./stage { Stage }

view Page() {
  <main class="dark">
    <header>
      <hgroup>
        <h1>"The Lying Chart Puppet"</h1>
        <p>"He never changes a number. He doesn’t need to."</p>
      </hgroup>
    </header>
    <div class="theater">
      <ClaimPicker/>
      <Stage/>
      <TrickRack/>
    </div>
  </main>
}
