import widgets/dialog
import widgets/toasts
import ./act
import ./backstage { Backstage }
import ./controls { ClaimPicker, TrickRack }
import ./link
import ./shelf
import ./show
import ./stage { Stage }
import ./toolbar { Toolbar }

// An act's figures never change, so those on the stage can only be replaced by a new act. That only
// happens as the page opens, from the toolbar or by a link, and never in the course of a show.
claim never uses act.Act.new except [show.first_act, show.open]
claim never uses show.open except [toolbar.save_and_open, toolbar.Choice, link.follow_link]

// Saved figures change only when the editor is submitted, or by Forget and its Undo.
claim never uses Storage.set except [shelf.save, shelf.forget]
claim never uses shelf.save except [toolbar.keep]
claim never uses toolbar.keep except [toolbar.save_and_open, toolbar.forget]
claim never uses shelf.forget except [toolbar.forget]

view Page() {
  <main class="dark">
    <header>
      <hgroup>
        <h1>"The Lying Chart Puppet"</h1>
        <p>"He never changes a number. He doesn’t need to."</p>
      </hgroup>
      <Toolbar/>
    </header>
    <div class="theater">
      <ClaimPicker/>
      <Stage/>
      <TrickRack/>
    </div>
    <Backstage/>
    <dialog.ConfirmDialog/>
    <toasts.ToastList/>
  </main>
}
