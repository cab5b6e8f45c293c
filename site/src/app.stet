import widgets/dialog
import widgets/toasts
import ./backstage { Backstage }
import ./controls { ClaimPicker, TrickRack }
import ./stage { Stage }
import ./toolbar { Toolbar }

view Page() {
  <main class="dark">
    <header>
      <hgroup>
        <h1>"The Lying Chart Puppet"</h1>
        <p>"He never changes a number. He doesn’t need to."</p>
      </hgroup>
      <Toolbar/>
    </header>
    <div class="theater">
      <ClaimPicker/>
      <Stage/>
      <TrickRack/>
    </div>
    <Backstage/>
    <dialog.ConfirmDialog/>
    <toasts.ToastList/>
  </main>
}
