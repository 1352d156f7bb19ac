import widgets/tooltips { Tooltips }
import ./desk/spike { Spike }
import ./desk/ticket { Ticket }
import ./desk/tray { Tray }
import ./scene/scene { Scene }

view Page() {
  <main class="dark">
    <div class="your-side">
      <h1>"Lunch " <small>"for the"</small> " Basement"</h1>
      <div class="ticket-place"><Ticket/></div>
      <div class="tray-place"><Tray/></div>
    </div>
    <div class="scene-place"><Scene/></div>
    <div class="their-side">
      <div class="spike-place"><Spike/></div>
    </div>
    <Tooltips/>
  </main>
}
